# Reviews

## 2027-01-09, at 782e068 (issue 17)

**Tried,** on the built site in Chromium, by mouse, keys and emulated touch, at widths from 320 to 1920:

- 15 random studies of all three kinds, against a separate model: 1,502 moves, 648 presses of Ctrl+Z,
  150 cages' counts, 50 counts of possible webs, 19 hints, each web's fairness and the stars. All agreed.
- Undo in the dark, in a replay, in mid-drag, in dialogs, after presenting, with Caps Lock and a Russian
  layout, and with the storage full. Two tabs, a frozen tab, Back, a save cut short and odd square numbers.

### Bugs, worst first

**1. The chart moves under the pointer, so crossing out one link can change another.**

- Input: a fresh Village green no. 216, in a 1440 by 790 window. Let night 1 fall as it's set. For night
  2, shut the sweeper out of A and the pigeons out of B, and let the ants into C. At dawn draw the true
  web: the sweeper takes fish and apple, the cats fish, the pigeons bread and cheese, the mice cheese,
  the ants bread and apple, the cats scare the mice, and the mice scare the ants. Scroll to the foot of
  the page. Press the middle of the box for "the mice take bread" twice, 0.7 s apart, with the mouse still.
- Right: that link is crossed out, and nothing else changes. Two presses are the only way to make a
  cross, and README.md says that each press on a box moves its link on.
- Seen: the first press moves the chart down 24 px. The second crosses out "the pigeons take bread",
  a true link, and "the mice take bread" stays drawn. So a perfect web gains two errors. With a quick
  double click the second press is lost instead, and the false link stays drawn.
- Of that web's 20 blank boxes, every one moved the chart, and 6 didn't end up crossed out. It also
  happens with a blank chart after two or three nights, at each of six sizes from 1280 by 720 to 1920
  by 1080. It doesn't happen near the top of the page.

**2. Dismissing Undo's message brings up an older one, which is no longer true.**

- Input: in a fresh study, press "−" twice on cage B's bread, press "Undo" twice, and press the message's ×.
- Right: no message. README.md says "Of a run of undos, only the latest message shows."
- Seen: "Undid taking bread from cage B, which has 5 again." appears, while B has 6. It looks like a
  further undo, and goes after a few seconds.

**3. Starting over in another tab can leave this tab's Undo working on the new study.** This is minor.

- Input: in a fresh Village green no. 216, shut the ants out of A and let them in again. In a second
  tab, start the same square by "New square". Press "Undo" in the first.
- Right: it's disabled, since "a new square or a move in another tab leaves nothing to undo".
- Seen: it's enabled, and shuts the ants out of A in the new study, which is saved.

### For the owner to decide

These look deliberate, and README.md gives each of them. All were seen.

- A stray press on "Suggest cages" costs the third star for good. Undo brings back only the cages.
- A link that's drawn while night falls can never be undone, since Undo is off in the dark and stops at dawn.
- A save that's cut short is replaced by the first square with no message. The player isn't told that
  its text is kept under "study.unread".
- A player can present, see the answer, start the same square over, and earn three stars in one night.

## 2027-01-09, at ae43f3a (issue 20)

The code is the same as in the review above, so its bugs still stand.

**Tried,** on the built site in Chromium, where that review didn't look:

- 152 random studies with odd cages, such as shut ones, empty piles and piles of 12, against a separate
  model: 2,150 corrections in the report, the ends of 2,274 cages' replays, and 74 backward effects. All
  agreed. Each study's hint was true, and its suggestion left fewer webs. The slowest help took 0.43 s.
- Double presses on the buttons that open a dialog, close one or change the scene, at nine window sizes.
  In the six cases that I timed, by touch or mouse, a second press within half a second did no harm.
- The order of Tab, Enter held or pressed twice, forced colors, short windows, a phone on its side, the
  wheel in mid-drag, storage that the browser forbids, and 3,001 changes that were then all undone.

### Bugs, worst first

**1. A double press of Enter on "New square" throws the study away.**

- Input: in a fresh Village green no. 216, let night fall and draw "the mice take cheese". Tab to "New
  square", and press Enter twice, 0.15 s apart. Gaps from 0.06 to 0.45 s do the same.
- Right: the dialog stays open with its warning, and the study is kept. README.md says that "New square"
  warns, and nobody can read a warning in that time. A double click or a held Enter there keeps the
  study, and so does a double Enter on "Present my web".
- Seen: the dialog flashes, and a random square starts and is saved. The night and the link are gone
  for good, since "Undo" is disabled and no copy is kept.

**2. With forced colors, as in Windows' contrast themes, every report shows three stars.**

- Input: with `forced-colors: active` emulated, light or dark, let night 1 fall and present a blank web.
- Right: no star looks earned, since README.md gives stars only to the exact web.
- Seen: three solid stars, all in the text's color. The exact web after five nights, which earns one,
  shows the same three. No visible text gives the number, though the label for a screen reader is right.
- In the same mode, the box that a hint names looks like any other. README.md says that it's outlined.

**3. In a short window, Tab goes to controls that are hidden behind the night's strip.** This is minor.

- Input: open a fresh study in a 1280 by 560 window, press Tab ten times, and then press Space.
- Right: the focused button, "Less fish in cage A", is brought into view, so she can see what she changes.
- Seen: the page doesn't scroll, and no focus shows anywhere. A's fish goes down to 5, with both the
  button and its number behind the strip. The "−" for fish and apple is hidden so in all three cages.
- At 683 by 325, which is a small laptop at 200% zoom, nine controls are hidden when they get the focus,
  among them all five doors of cage B. None of the cages' controls was at 1280 by 600 or 1366 by 650.

### For the owner to decide

Both were seen.

- "Let night fall" appears just where "Back to the cages" was. Close a replay at dusk with two presses
  0.6 s apart, and the second spends a night on the cages as they stand, which can't be undone. On a
  390 by 664 phone it's also under part of the "New square" dialog's "Cancel" and "Start".
- At 320 px by touch, the page of a presented five-night study is 15 px wider than the screen, and half
  of the top bar can scroll out of sight. At 344 px and up it fits.
