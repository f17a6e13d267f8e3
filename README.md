# Who Eats the Leftovers

A puzzle in a web page. After the market closes, a street sweeper, cats, pigeons, mice and ants
come to the square. Who takes which scraps, and who scares whom? You only see what's left at dawn.

1. **Set three cages.** Choose who may enter each, and measure out its bread, cheese, fish and apple.
2. **Let night fall,** and count the leftovers. Shutting out one animal can free another to feast.
3. **Draw your web,** by dragging from a visitor or by two clicks. The notebook checks it against
   every count, and "Act it out" plays a night as your web tells it.
4. **Present it** within five nights, and watch what really happened. The exact web within three
   nights earns three stars.

There are 999 squares of each of three kinds. The study that you're on is saved in the browser.

    stet run --watch    # serves the page at http://127.0.0.1:8080
    stet test           # needs Node 22.15 or later, and Chromium
    stet prove
    stet release        # writes the site to site/dist

It's written in Stet, whose pages are experimental. It has only been tried in Chromium.

## How a night works

The brief leaves these open, so they're this page's own choices.

- Visitors come in a fixed order: sweeper, cats, pigeons, mice, ants. Each takes a fixed helping
  (4, 3, 2, 2 and 1) from every pile that it likes, or as much as remains. Nothing is left to chance.
- Whoever gets into a cage stays until dawn, and may scare later visitors away from that cage. One
  who was scared off scares nobody. The cages don't affect each other.
- A cage holds up to 24 scraps, and up to 12 of one food.
- At most one visitor takes nothing. "Webs that are still possible" counts every web that keeps this
  rule, has no link that no cage could show, and fits the notebook. It ignores the kind of square.

## What's proved

- **Each scrap is eaten, swept up or left, exactly once.** Those three add up to what was set out.
  What's left is the pile less a helping for each guest who takes that food, and never below zero.
  Only the sweeper sweeps, and only animals eat. How the missing scraps are split among the takers
  is only tested. (`rules/night.stet`)
- **An excluded visitor has no effect inside that cage.** Change any of its links, and the same
  guests get in and every scrap meets the same fate. (`rules/night.stet`)
- **Every hidden link matters.** For each one, there's a cage within the player's limits whose count
  at dawn would differ without it. That no link is dropped needlessly is only tested.
  (`rules/evidence.stet`)
- A study has at most five nights, and drawing a link does nothing once the web is presented.
  (`rules/study.stet`)
- The marking finds no errors just when the drawing has exactly the hidden links.
  (`rules/verdict.stet`)

## What's only tested

- All 2,997 squares can be solved from the counts alone, with the fifteen cages that five nights
  allow. Whether each can be solved in three nights hasn't been checked.
- A night agrees with a plain model, on generated webs and cages.
- The number of possible webs agrees with trying them one by one, on notebooks small enough for that.
- A replay shows each scrap once, and ends on the count at dawn.
- All that the page shows and does: the figures, the drawing, the stars, saving, two tabs at once,
  and narrow screens.

Each square is also checked, as it's made, to have an effect that runs backward. The hidden web is
worked out in the browser, so it isn't kept from someone who opens a debugger.

## The code

In site/src, `rules/` has the game, with no vars or views. `game.stet` and `playback.stet` hold the
state, `choreography.stet` works out a replay's frames, `art/` draws the square, and `views/` has the
controls.

The page uses Stet's look, icons, dialog and data table. It leaves out tabs, since the replay's
night and version are two settings of one picture, for which the look's segmented buttons do. It
leaves out toasts and tooltips, since each message has a place beside the thing that it's about.
