# Who Eats the Leftovers

This is a puzzle in a web page, in which a young ecologist finds a food web by experiment. After the
market closes, a street sweeper, cats, pigeons, mice and ants come to the square. You set out scraps
in cages that let only some of them in, and count what's left at dawn. From those counts you work
out who takes which food, and who scares whom. Each such fact is a link, and together they're the
square's hidden web.

## Playing a study

You need Stet and Node 22.15 or later. Run this in the project's folder, and open
http://127.0.0.1:8080.

    stet run --watch

On your first visit, the page shows Village green no. 216, with six of each food in each of three
cages. Leave them as they are, and press "Let night fall". At dawn, these scraps are left:

| Cage | Open to               | Bread | Cheese | Fish | Apple |
|------|-----------------------|-------|--------|------|-------|
| 1A   | everyone              | 3     | 4      | 0    | 1     |
| 1B   | everyone but the cats | 4     | 2      | 2    | 2     |
| 1C   | the mice              | 6     | 4      | 6    | 6     |

Cage 1C shows that the mice take cheese and nothing else. Shutting the cats out of 1B left less
cheese than in 1A, which the notebook notes as "Backward!". So the cats must scare off someone who
eats cheese, though you can't yet tell whom. The page says that 4 webs are still possible.

The rest of the study goes like this:

1. Draw each link that you've found, by dragging from a visitor or by two clicks. The notebook checks
   your web against every count, and "Act it out" plays a night as your web tells it.
2. Press "Set up night 2", change the doors and the piles, and let night fall again. If you're stuck,
   press "Hint" or "Suggest cages".
3. Press "Present my web" within five nights, and watch what really happened.

"New square" offers 999 squares of each of three kinds.

## The rules

### These must always hold

1. Scraps are whole items, and each is eaten, swept up or left, exactly once.
2. An excluded visitor has no effect inside that cage.
3. A hidden link is kept only if some available experiment would change without it.
4. A hint is never wrong, and the cages that it shows are enough to prove it.
5. Help knows only what the player knows. The same notebook and chart get the same hints and
   suggestions, whatever the hidden web or the kind of square.
6. A study that took help never earns three stars.
7. A change and then "Undo" leave the cages and the chart exactly as they were. Changes are undone
   one at a time, latest first, and none is skipped.
8. A press on a box in the chart leaves that box under the pointer.
9. An unfinished study is only thrown away when the player chooses that, with the warning in front
   of her.
10. What's on the screen is true. The stars that look earned are those that she earned, and an undo's
    message is about the latest undo.

### A night

- Visitors come in a fixed order: sweeper, cats, pigeons, mice, ants. Each takes its helping (4, 3,
  2, 2 and 1) from every pile that it likes, or as much as remains. Nothing is left to chance.
- Whoever gets into a cage stays until dawn, and may scare later visitors away from it. One who was
  scared off scares nobody. The cages don't affect each other.
- A cage holds up to 24 scraps, and up to 12 of one food.
- At most one visitor takes nothing. A web is still possible if it keeps that rule and rule 3, and
  fits the notebook, whatever the kind of square.
- "Backward!" is noted once for each visitor and food. Foods that the same two cages show share a note.
- Presses on the night's button that are less than half a second apart count as one.

### The web and the chart

- The chart has all 30 links: who takes what, and then who scares whom. Each press on a box moves its
  link on, from blank to drawn to crossed out to blank.
- The drawn links are the web's arrows. Crosses are only notes, which fitting, acting out and marking
  treat as blank. Neither can change after presenting.
- Escape, or a second finger on a card, calls off a drag.
- A half-drawn link is called off, and the line under the web goes back to its instructions, when
  another tab moves or when anything but drawing on the web changes the chart.

### Help and stars

- The exact web earns three stars within three nights, two in four, and one in five. Any other earns
  none. Earned stars are solid, and the others are hollow.
- Once a hint has named a link, or a suggestion has set the cages, the study earns two stars at most.
  The chart is free, and so is an answer with nothing to offer. Help answers within a second.
- "Hint" works from the first dawn until presenting, except while night falls. A link is settled if
  it's in every possible web or in none, and otherwise it's open. A hint names a settled link that's
  marked wrongly, or else a blank one that's there, or else a blank one that isn't. In each group,
  links that one cage settles come first, and then the chart's order decides.
- A hint outlines its link's box, and shows that one cage, or else cages that settle the link with
  none to spare. It prefers earlier cages. With nothing to name, it says how many links are open.
  It goes when the chart or the notebook changes.
- "Suggest cages" sets all three cages at any dusk, so that whatever they show, fewer webs are
  possible. After the first night as it's set, suggestions alone leave one web by the fifth dawn in
  every square, and by the fourth in nine of ten. With one web left, it says so and changes nothing.

### Undo

- "Undo" takes back the latest change to the cages or the chart, which is whatever one press or drag
  did to them. A press that changed nothing doesn't count, and there's no redo.
- Ctrl+Z or Cmd+Z does the same, except in a dialog. Holding the keys down undoes one change.
- It puts back nothing else, so a night stays set up and help stays paid for.
- It reaches back over any number of changes to the latest dawn, or before that to the study's start.
  A reload, a new square, another tab's move or presenting leaves nothing to undo. The button is
  disabled when there's nothing, and while night falls.
- A message says what the latest undo took back, and goes at the next move in any tab.

### Saving and starting over

- The study is saved in the browser after every move or undo, with its crosses and whether it took
  help. An older save that lacks those opens with no crosses and no help used.
- While the browser can't save, play goes on and help still costs its star, but a reload loses it all.
- A save that's damaged, or breaks the limits on nights, piles or marks, gives way to the first
  square. The next move keeps its text under "study.unread".
- A move is only made if the saved study is the one on the screen. A tab that has missed another's
  moves catches up instead, and says so. Another tab's move also calls off a night that's falling.
- "New square" warns if the study has a night, a link, a cross or a changed cage, or has taken help,
  and hasn't been presented. The warning stays in view, even in a short window. While it shows, Enter
  starts a square only from "Start" or the number.

### What stays in view

- "Undo" is in a bar that stays at the top of the window, and messages come under that bar.
- A control that Tab or Shift+Tab reaches comes into view, clear of that bar and of the strip under
  the cages.
- "Act it out" and "Watch the replay" scroll to the replay's heading, which says whose version it is.
  The strip says so too, wherever the square is scrolled to.
- The stars, the hint's outline and the controls' other states show with forced colors too.

## What's proved

The proofs are about the game's rules, in site/src/rules. For all of them, it's only tested that the
page gives a rule the right study and move, that it shows and saves the answer, and that the rule
doesn't hang or crash.

- **Each scrap is counted once (rule 1).** Each visitor who gets in and takes a food gets its helping,
  or what the earlier ones left. Only the sweeper sweeps, and only animals eat. The helpings' sizes
  and the order of arrival are only tested. (`night.stet`)
- **An excluded visitor's links change nothing (rule 2),** neither who gets in nor any scrap's fate.
  (`night.stet`)
- **Every hidden link changes the count in some cage that a player could set (rule 3).** The links
  that are dropped as a square is made would have changed none. (`fair_web.stet`)
- **Every square has a backward effect,** each food is taken, each visitor has a link, and at most one
  takes nothing. All but the last are checked as each web is made, and a web that fails is replaced.
  (`square.stet`)
- **The notebook has each cage with its true counts.** A web fits a cage just when it gives all four.
  A cage is called a repeat just when an earlier one had the same doors and piles, and then it can
  show nothing new. Each "Backward!" comes from two cages that show it. That none is missed or
  repeated is only tested. (`notebook.stet`)
- **The number of possible webs is exact.** The hidden web is always among them, and a drawing that's
  called the only one left is marked as right. (`census.stet`, `standing.stet`)
- **A hint is true, and its cages prove it (rule 4).** They're from the notebook, and if there are
  several, none can be spared. It names a link just when the chart lacks something that's settled, and
  otherwise counts the open links exactly. Which link comes first is only tested. (`hint.stet`)
- **A suggested night leaves fewer webs,** and one is offered just when more than one web is left.
  The cages are checked for this on every call. That they never fail the check is only tested.
  (`suggestion.stet`)
- **Until the web is presented, only its counts get out.** Two hidden webs that gave the same counts
  tell the page the same, and the compiler lets it reach the web in no other way. That the page works
  out help from the notebook and the chart alone (rule 5) is only tested.
  (`secret.stet`, package.stet)
- **A study has at most five nights.** No move can change a past night, change the cages except at
  dusk, give back help, or change anything after presenting. Setting a cage, a door, a pile or a mark
  changes that one alone, and no link is both drawn and crossed out. (`study.stet`, `cage.stet`)
- **The exact web earns the stars given above, and no other earns any.** A study that's marked as
  helped never earns three (rule 6). That the page marks it whenever it gives help is only tested.
  (`verdict.stet`)
- **"Undo" takes back each change exactly and in order (rule 7),** and stops at a dawn or presenting.
  It never gives back help or a night, or changes the time of day. That each press or drag is one
  change, and that a reload, a new square or another tab clears them, is only tested. (`history.stet`)
- **A replay's story is true to its night,** with each visitor shut out, scared off or given its
  share. Turning that into frames is only tested. (`story.stet`)
- **The web is presented only after a yes in a dialog,** and no save goes around the check for
  another tab's moves. These rest on Stet's experimental model of a page. That it's still the web that
  was asked about is checked as the page runs. (site/src/app.stet)

## What's only tested

- All that the page shows and does is only tested, and that includes rules 8 to 10. Its layout and
  keys are tried in Chromium, in windows from 320 px wide, and forced colors are emulated.
- Each of the 2,997 squares is made, and its web matches a recorded digest. The browser is checked to
  make the same webs for six of them.
- Each square can be solved from the counts of five nights, and suggestions solve it as soon as
  promised. A search that isn't among the tests found nine cages that solve each, so three stars are
  always within reach, though finding those cages can take luck.
- Help answers within a second on six notebooks, up to the largest.
- Two squares with the same counts show the same page until the web is presented. That's tried for
  one night, on one pair of each kind.

A night, the number of possible webs, the settled links and Undo's history are also tested against
plain models, in case a claim shares a mistake with the code.

## Known limits

- Stet's pages are experimental, and this one has only been tried in Chromium.
- A square that's started over has all its stars, even for a player who has seen its answer. The web
  is made in the browser, so a debugger can show it too.
- A stray press on "Suggest cages" costs the third star for good.
- A link that's drawn while night falls can't be undone, since "Undo" stops at the dawn.
- The player isn't told when a save can't be read, or that its text is kept.
- Starting the square over in another tab, when the study is already just as it started, doesn't
  clear this tab's "Undo".
- "Let night fall" can appear where another button was, such as "Back to the cages", and a slow second
  press there spends the night.
- On a screen under 344 px wide, the page can spill over the side, and part of the top bar can scroll
  out of sight.

## The code

    stet test           # runs the tests, and needs Chromium
    stet test --scripts # also runs the scripts in site/test, and needs Python 3
    stet prove          # proves the claims
    stet release        # writes the site to site/dist

The program is in site/src.

- `rules/` has the game, with no vars or views, and `rules/proofs/` has the lemmas for its claims.
- `game.stet` has the moves, and what the views may know. The rest of the state is in `saving.stet`,
  `undoing.stet`, `help.stet` and `playback.stet`.
- `choreography.stet` works out a replay's frames, `art/` draws the square, and `views/` has the
  controls. To keep rule 8, nothing may change its size with a mark. So words that follow the marks
  go in a `Room`, and lists go in a `RoomForRows`.
- `page_tests/` has a file for each subject. They start from the studies in `studies.tests`, and share
  the steps in `helpers.tests`. `app.tests` tries the page as a whole, and the scripts in site/test
  check what a page test can't see, which is real time and colors.

The page uses Stet's look, icons, dialog, toasts, shortcuts and data table. It leaves out tabs, since
a replay's night and version are two settings of one picture, and tooltips, since each message has a
place beside its subject. The chart's boxes are plain buttons, since the table's cell cursor is for
selecting, typing and pasting. It also leaves out extra/undo, whose redo and limit aren't wanted, and
which hides the steps that the history's claims are about.
