# Reviews

## 2027-01-09, at 782e068 (issue 17)

**Tried,** on the built site in Chromium, by mouse, keys and emulated touch, at widths from 320 to 1920:

- 15 random studies of all three kinds, against a separate model: 1,502 moves, 648 presses of Ctrl+Z,
  150 cages' counts, 50 counts of possible webs, 19 hints, each web's fairness and the stars. All agreed.
- Undo in the dark, in a replay, in mid-drag, in dialogs, after presenting, with Caps Lock and a Russian
  layout, and with the storage full. Two tabs, a frozen tab, Back, a save cut short and odd square numbers.

### Bugs, worst first

**1. The chart moves under the pointer, so crossing out one link can change another.**

- Input: a fresh Village green no. 216, in a 1440 by 790 window. Let night 1 fall as it's set. For night
  2, shut the sweeper out of A and the pigeons out of B, and let the ants into C. At dawn draw the true
  web: the sweeper takes fish and apple, the cats fish, the pigeons bread and cheese, the mice cheese,
  the ants bread and apple, the cats scare the mice, and the mice scare the ants. Scroll to the foot of
  the page. Press the middle of the box for "the mice take bread" twice, 0.7 s apart, with the mouse still.
- Right: that link is crossed out, and nothing else changes. Two presses are the only way to make a
  cross, and README.md says that each press on a box moves its link on.
- Seen: the first press moves the chart down 24 px. The second crosses out "the pigeons take bread",
  a true link, and "the mice take bread" stays drawn. So a perfect web gains two errors. With a quick
  double click the second press is lost instead, and the false link stays drawn.
- Of that web's 20 blank boxes, every one moved the chart, and 6 didn't end up crossed out. It also
  happens with a blank chart after two or three nights, at each of six sizes from 1280 by 720 to 1920
  by 1080. It doesn't happen near the top of the page.

**2. Dismissing Undo's message brings up an older one, which is no longer true.**

- Input: in a fresh study, press "−" twice on cage B's bread, press "Undo" twice, and press the message's ×.
- Right: no message. README.md says "Of a run of undos, only the latest message shows."
- Seen: "Undid taking bread from cage B, which has 5 again." appears, while B has 6. It looks like a
  further undo, and goes after a few seconds.

**3. Starting over in another tab can leave this tab's Undo working on the new study.** This is minor.

- Input: in a fresh Village green no. 216, shut the ants out of A and let them in again. In a second
  tab, start the same square by "New square". Press "Undo" in the first.
- Right: it's disabled, since "a new square or a move in another tab leaves nothing to undo".
- Seen: it's enabled, and shuts the ants out of A in the new study, which is saved.

### For the owner to decide

These look deliberate, and README.md gives each of them. All were seen.

- A stray press on "Suggest cages" costs the third star for good. Undo brings back only the cages.
- A link that's drawn while night falls can never be undone, since Undo is off in the dark and stops at dawn.
- A save that's cut short is replaced by the first square with no message. The player isn't told that
  its text is kept under "study.unread".
- A player can present, see the answer, start the same square over, and earn three stars in one night.
