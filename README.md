# Who Eats the Leftovers

A puzzle in a web page. After the market closes, a street sweeper, cats, pigeons, mice and ants
come to the square. Who takes which scraps, and who scares whom? You only see what's left at dawn.

1. **Set three cages.** Choose who may enter each, and measure out its bread, cheese, fish and apple.
2. **Let night fall,** and count the leftovers. Shutting out one animal can free another to feast.
3. **Draw your web,** by dragging from a visitor or by two clicks. The notebook checks it against
   every count, and "Act it out" plays a night as your web tells it.
4. **Present it** within five nights, and watch what really happened. The exact web within three
   nights earns three stars, or two if you took a hint or suggested cages.

There are 999 squares of each of three kinds. The study that you're on is saved in the browser. A
square that's started over is a fresh study, with all its stars.

    stet run --watch    # serves the page at http://127.0.0.1:8080
    stet test           # needs Node 22.15 or later, and Chromium
    stet test --scripts # also times the help and tries forced colors, and needs Python 3
    stet prove
    stet release        # writes the site to site/dist

It's written in Stet, whose pages are experimental. It has only been tried in Chromium.

## How a night works

The brief leaves these open, so they're this page's own choices.

- Visitors come in a fixed order: sweeper, cats, pigeons, mice, ants. Each takes a fixed helping
  (4, 3, 2, 2 and 1) from every pile that it likes, or as much as remains. Nothing is left to chance.
- Whoever gets into a cage stays until dawn, and may scare later visitors away from that cage. One
  who was scared off scares nobody. The cages don't affect each other.
- A cage holds up to 24 scraps, and up to 12 of one food.
- At most one visitor takes nothing. "Webs that are still possible" counts every web that keeps this
  rule, has no link that no cage could show, and fits the notebook. It ignores the kind of square.
- "Backward!" is noted once for each visitor and food. Foods that the same two cages show share a note.

## The chart, hints and suggested cages

These must always hold:

- A hint is never wrong, and the cages that it shows are enough to prove it.
- Help knows only what the player knows. The same notebook and chart get the same hints and
  suggestions, whatever the hidden web or the kind of square.
- A study that took help never earns three stars.

**The chart** has all 30 links: who takes what, and then who scares whom. Each is drawn, crossed out
or blank. The drawn ones are the web's arrows. Crosses are only notes, which fitting, acting out and
marking treat as blank. They're saved, and can't change after presenting.

**"Hint"** works from the first dawn until presenting, except while night falls. A link is settled
if it's in every web that's still possible, or in none, and otherwise it's open. A hint names a
settled link that's marked the wrong way, or else a blank one that's there, or else a blank one that
isn't. Within each of those groups, links that one cage settles come first, and then the chart's
order decides. It shows that one cage, or else cages that settle the link with none to spare, and
prefers earlier cages. It goes when the chart or the notebook changes. With nothing to name, it says
how many links are open.

**"Suggest cages"** sets all three cages at any dusk. Whatever they show, fewer webs are possible
afterward. After the first night as it's set, suggestions alone leave one web by the fifth dawn in
every square, and by the fourth in nine of ten. If only one web is left, it says so and changes
nothing. Both kinds of help answer within a second.

**Help has a price.** Once a hint has named a link, or a suggestion has set the cages, the study
earns two stars at most. That's saved with the study. The chart is free, and so is an answer with
nothing to offer. Older saves open with no crosses and no help used. While the browser can't save,
help is still given and still costs its star, but a reload loses that along with every other move.

## Undo

These must always hold:

- A change and then "Undo" leave the cages and the chart exactly as they were.
- Changes are undone one at a time, latest first, and none is skipped.

**"Undo"** takes back the latest change to the cages or the chart, and says what it undid. Ctrl+Z or
Cmd+Z does the same, except in a dialog. A change is whatever one press or drag did: a door, a scrap,
a suggestion's three cages, an arrow or a box. A press that changed nothing doesn't count. The result
is saved like any move, and there's no redo.

It reaches back to the latest dawn, or before that to the study's start, however many changes that
is. A reload, a new square or a move in another tab leaves nothing to undo. The button is disabled
when there's nothing to undo, while night falls, and after presenting.

**It puts back only the cages and the chart.** A night that has been set up stays set up, and help
stays paid for. So undoing a suggestion brings back the player's own cages, but not the third star.

## What's proved

These proofs are about the game's rules, whose files are in site/src/rules. Two things are only tested
for all of them. One is that the page gives the rules the right study and the move that the player
meant, and then shows and saves their answer. The other is that a rule always answers, and doesn't
hang or crash.

- **Each scrap is eaten, swept up or left, exactly once.** Those three add up to what was set out.
  Each guest who takes a food gets its helping, or what the earlier ones left, and the rest stays.
  Only the sweeper sweeps, and only animals eat. The helpings' sizes and the order of arrival are
  only tested. (`night.stet`)
- **An excluded visitor has no effect inside that cage.** Change any of its links, and the same
  guests get in and every scrap meets the same fate. (`night.stet`)
- **Every hidden link matters.** For each one, there's a cage within the player's limits whose count
  at dawn would differ without it. The links that are dropped as a square is made would have changed
  no count in any cage. (`evidence.stet`)
- **Every square has an effect that runs backward:** with all the other doors open, shutting out
  some visitor leaves less of some food. Also, each food is taken, each visitor has a link, and at
  most one takes nothing. All but the last are checked as each web is made, and a web that fails is
  replaced. (`square.stet`)
- **The notebook has each cage of each night, with the counts that the night left.** A web "fits" a
  cage just when it would give all four. A cage is called a repeat just when an earlier one had the
  same doors and piles, and then it can show nothing new. Each "Backward!" comes from two cages that
  show it. That none is missed, and that each is noted once, is only tested. (`notebook.stet`)
- **The number of possible webs is exact,** for any notebook and any piles. (`census.stet`) The
  hidden web is always among them, and a drawing that's called the only one left is marked as
  right. (`standing.stet`)
- **A hint is never wrong.** What it says is true of the hidden web, and of every web that the cages
  it shows would allow. Those cages are from the notebook, and if there are several, none can be
  spared. It names a link just when the chart lacks something that's settled, and otherwise its
  number of open links is exact. Which link comes first is only tested. (`hint.stet`, `census.stet`)
- **Whatever a suggested night shows, fewer webs are possible after it,** and there's no suggestion
  just when no more than one web is left. The cages are checked for this on every call, and
  aren't offered if they fail. That they never fail is only tested. (`suggestion.stet`)
- **Until the web is presented, only its counts get out.** Two hidden webs that gave the same counts
  tell the page just the same. (`secret.stet`) The compiler lets the page reach the web in no other
  way (package.stet), and help is worked out from the notebook and the chart alone. The web is made in
  the browser from the square's kind and number, so it isn't kept from someone who opens a debugger.
- **A study has at most five nights.** No move in it can change a past night, change the cages except
  at dusk, give back help, or change anything once the web is presented. Setting a cage, a door, a
  pile or a link's mark changes that one alone, and no link is both drawn and crossed out.
  (`study.stet`, `cage.stet`)
- **The web is presented only after a yes in a dialog,** though this proof rests on Stet's
  experimental model of a page. (site/src/app.stet) That it's still the web that was asked about is
  checked as the page runs.
- **A change and then "Undo" leave the cages and the chart exactly as they were.** Changes are undone
  one at a time, latest first, and none is skipped. A move that changes neither the cages nor the
  chart doesn't count, and a dawn or presenting leaves nothing to undo. **"Undo" never gives back help
  or a night,** or changes the time of day. (`history.stet`) That the page records each press or drag
  as one change, and forgets them all at a reload, a new square or another tab's move, is only tested.
- **The marking finds no errors just when the drawing has exactly the hidden links,** and only then
  are there stars: three within three nights, two in four, and one in five. **A study that's marked
  as helped never earns three.** (`verdict.stet`) That the page marks it whenever it gives help is
  only tested.
- A replay's story has each visitor shut out, scared off or let in as it was that night, with its
  share of each pile. Turning that into frames is only tested. (`story.stet`)

## What's only tested

- Each of the 2,997 squares gets made, and has the web that it has always had, by a recorded digest.
  The browser is checked to make the same webs for six of them.
- All 2,997 can be solved from the counts alone, with the fifteen cages that five nights allow.
  A search that isn't among the tests found, for each, nine cages that leave only its web, so three
  stars are never out of reach. Finding those cages without knowing the web can take luck.
- In each of the 2,997, the first night as it's set and then suggestions leave one web by the fifth
  dawn, and by the fourth in nine of ten squares of each kind.
- Hints and suggestions answer within a second, in Chromium on the built site. That's tried on six
  notebooks, up to the largest, where the slowest took about 140 ms. (site/test)
- A replay shows each scrap once, sends it to whoever took it, and ends on the count at dawn. Its
  log keeps in step with its tally.
- All that the page shows and does: the figures, the drawing, the chart, the stars, saving, two tabs
  at once, and narrow screens. One study of five nights, with uneven piles, has its figures read back.
- Undo's button, keys and messages, and that it does nothing in the dark or in a dialog.
- That a press leaves its box in place, that the focus and a replay's version come into view, and
  which keys can throw a study away. Those are tried in Chromium, in windows from 320 px wide.
- The stars, the hint's box and the controls' states, in pictures with forced colors emulated. (site/test)
- Two squares with the same counts show the same words, controls and number of shapes, from the
  first dusk until the web is presented. That's tried on one pair of each kind, for one night, with
  a hint and a suggestion.

A night, the number of possible webs, the settled links and the history are also tested against plain
models, in case a claim shares a mistake with the code.

## What's checked as the page runs

A saved study that breaks the limits on nights, piles or marks isn't loaded, and the page starts the
first square instead, without a message. The old text is kept under "study.unread".

A move is only made if the saved study is the one on the screen. A tab that has missed another's
moves catches up instead, and says so. The compiler lets no save go around that check.

## The controls

These must always hold:

- A press on a box in the chart leaves that box under the pointer, so the next press is on the same link.
- An unfinished study is only thrown away when the player chooses that, with the warning in front of her.
- What's on the screen is true: the stars that look earned are those that she earned, and an undo's
  message is about the latest undo.

The other rules are:

- Presses on the night's button that are less than half a second apart count as one.
- Each press on a box in the chart moves its link on, from blank to drawn to crossed out to blank.
  The box that a hint names is outlined.
- "Undo" is in a bar that stays at the top of the window, and messages come under that bar. Only the
  latest undo has a message, which goes at the next move in any tab. Holding Ctrl+Z down undoes
  one change.
- Earned stars are solid, and the others are hollow. They, the hint's outline and the other states of
  the controls show with forced colors too.
- A control that gets the focus by Tab or Shift+Tab comes into view, clear of the top bar and the strip.
- "Act it out" and "Watch the replay" scroll to the replay's heading, which says whose version it is.
  The strip says so too, wherever the square is scrolled to.
- Escape, or a second finger on a card, calls off a drag.
- When the chart changes by any means but drawing on the web, the line under the web goes back to
  its instructions, and a link that's half drawn is called off.
- "New square" warns if the study has a night, a link, a cross or a changed cage, or has taken help,
  and hasn't been presented. The warning stays in view, even in a short window. While it shows, Enter
  starts a square only from "Start" or the number, so a second press on "New square" does nothing.
- A move in another tab calls off a night that's falling, and a link that's half drawn.

## Known limits

- Starting the square over in another tab, when the study is already just as it started, doesn't
  clear this tab's "Undo".
- "Let night fall" can appear where another button was, and a slow second press there spends the night.
- On a screen under 344 px wide, the page can spill over the side.

## The code

In site/src, `rules/` has the game, with no vars or views, and `rules/proofs/` has the lemmas that
its claims need. `game.stet` and `playback.stet` hold the state, `choreography.stet` works out a
replay's frames, `art/` draws the square, and `views/` has the controls. So that the chart holds
still, nothing may change its size with a mark, and words that follow the marks go in a `Room`.

The page uses Stet's look, icons, dialog, toasts, shortcuts and data table. It leaves out tabs,
since the replay's night and version are two settings of one picture, for which the look's segmented
buttons do. It leaves out tooltips, since each message has a place beside the thing that it's about.
The chart is two data tables without the grid's cell cursor, which is for selecting, typing and
pasting. Its boxes are plain buttons. It leaves out extra/undo, which keeps steps for a redo and
forgets the oldest past a limit. The history needs neither, and its claims are about steps that
extra/undo keeps private.
