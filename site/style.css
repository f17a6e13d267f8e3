@import "stet/look";

@palette { color: #b4481f; gray: warm }

/* The page is always a night sky with sheets of paper on it, whatever the device prefers. */
:root {
  --font-heading: "Iowan Old Style", "Palatino Linotype", Palatino, Georgia, "Liberation Serif", serif;
  --panel-radius: 16px;
  --night: #16162b;
  --paper: #fbf4e2;
  --ink: #3a2d2a;
  --gold: #ffd978;
  --pale-gold: #ffedb8;
  --big-button-size: 2.7rem;
  --bar-height: 3.6rem;
  --strip-room: 6rem;
  background: var(--night);
}

body { background: none; }

.page { max-width: 84rem; margin: 0 auto; padding: 0 1.25rem 2.5rem; background: none; }

/* The bar stays at the top of the window, so that "Undo" is in reach wherever a slip is made. */
.page > header, .tools { position: sticky; top: 0; z-index: 3; display: flex; align-items: center; gap: 0.5rem; min-height: var(--bar-height); background: var(--night); }
.tools button { height: var(--big-button-size); }
.page > header hgroup { display: flex; flex: 1; flex-wrap: wrap; align-items: baseline; gap: 0 1rem; }
.page > header p { margin: 0; color: #b9b4d6; }
h1, h2 { font-family: var(--font-heading); letter-spacing: 0; }
h1 { color: var(--pale-gold); font-size: 1.8rem; white-space: nowrap; }

main { display: grid; grid-template-columns: minmax(0, 1fr) 26rem; gap: 1.25rem; align-items: start; grid-template-rows: auto 1fr; }

/* Whatever is scrolled into view clears the top bar, and a cage's controls clear the strip too. */
main * { scroll-margin-block: calc(var(--bar-height) + 0.5rem) 0.5rem; }
.cages * { scroll-margin-bottom: var(--strip-room); }

/* The web stays in view beside both the square and the notebook. */
.web-panel { position: sticky; top: var(--bar-height); grid-area: 1 / 2 / span 2; }

/* With its chart it can be taller than the window, and then it sticks once its foot is in view.
   Where the square is above it and not beside it, that would slide it up over the cages. */
@media (height < 73rem) and (width >= 78rem) {
  .web-panel:has(.chart) { top: auto; bottom: 1rem; align-self: end; }
}

.cage-card {
  display: grid;
  align-content: start;
  gap: 0.5rem;
  padding: 0.55rem;
  border-radius: 12px;
  background: var(--paper);
  color: var(--ink);
  box-shadow: 0 3px 10px #0005;
}

.portrait { flex: none; width: var(--portrait-size, 1.6rem); height: var(--portrait-size, 1.6rem); }
.morsel { flex: none; width: var(--morsel-size, 1.3rem); height: var(--morsel-size, 1.3rem); }

.strip {
  position: sticky;
  bottom: 0;
  display: flex;
  flex-wrap: wrap;
  align-items: center;
  gap: 0.6rem 1rem;
  min-height: 4.4rem;
  padding: 0.7rem 1rem;
  background: #2a2848;
  color: #f1edff;
}

.strip p { flex: 1 1 16rem; margin: 0; }

button.lamp { height: var(--big-button-size); padding: 0 1.2rem; border: 0; background: var(--gold); color: var(--ink); font-weight: 700; }
button.lamp:hover { background: #ffe7a6; }

.sheet {
  display: grid;
  grid-template-columns: minmax(0, 1fr);
  gap: 0.7rem;
  padding: 1rem 1.1rem;
  border-radius: var(--panel-radius);
  background: var(--paper);
  color: var(--ink);
}

.sheet h2 { margin: 0; font-size: 1.35rem; }

.board { position: relative; container-type: inline-size; user-select: none; -webkit-user-select: none; }

.sheet, dialog { --secondary: #efe3c6; --accent: #e6d7b2; }
dialog { width: 34rem; background: var(--paper); color: var(--ink); }

/* Messages come under the bar, clear of the night's button. */
.toasts { --toasts-inset: var(--bar-height) 1rem auto auto; }

/* Undo's message has an empty button, which is only there so that undoing.stet can take it down. */
.toast button:empty { display: none; }

.from-sweeper { --visitor: #25805f; }
.from-cats { --visitor: #d9772b; }
.from-pigeons { --visitor: #4f6db3; }
.from-mice { --visitor: #a4639a; }
.from-ants { --visitor: #93291c; }

/* Pointing at a visitor, or tabbing to it, picks its own arrows out of the tangle. */
.arrow { transition: opacity 0.15s; }

.board:has(:focus-visible .from-sweeper) .arrow:not(.from-sweeper),
.board:has(:focus-visible .from-cats) .arrow:not(.from-cats),
.board:has(:focus-visible .from-pigeons) .arrow:not(.from-pigeons),
.board:has(:focus-visible .from-mice) .arrow:not(.from-mice),
.board:has(:focus-visible .from-ants) .arrow:not(.from-ants) { opacity: 0.3; }

@media (hover: hover) {
  /* The pointer's choice outranks the keyboard's, or together they'd fade every arrow. */
  .board:has(.node .face:not(.dish):hover) .arrow { opacity: 1; }

  .board:has(.node .from-sweeper:hover) .arrow:not(.from-sweeper),
  .board:has(.node .from-cats:hover) .arrow:not(.from-cats),
  .board:has(.node .from-pigeons:hover) .arrow:not(.from-pigeons),
  .board:has(.node .from-mice:hover) .arrow:not(.from-mice),
  .board:has(.node .from-ants:hover) .arrow:not(.from-ants) { opacity: 0.3; }
}

@media (width < 78rem) {
  main { grid-template-columns: minmax(0, 1fr) 24rem; }
  main > .scene { grid-column: 1 / -1; }
  .web-panel { grid-area: 2 / 2; }
}

@media (width < 56rem) {
  .page { padding-inline: 0.5rem; }
  main { grid-template: none / minmax(0, 1fr); gap: 0.75rem; }
  .sheet { padding-inline: 0.6rem; }
  .web-panel { position: static; grid-area: auto; }
  .web-panel .board { width: min(100%, 28rem); margin-inline: auto; }
}

@media (width < 40rem) {
  /* The bar only has room for the buttons, so the title goes under it and scrolls away. */
  .page { display: flex; flex-direction: column; }
  .page > header { display: contents; }
  .page > header hgroup { padding-bottom: 0.6rem; }
  .tools { order: -1; flex-wrap: wrap; justify-content: space-between; gap: 0; }
  .tools button { padding-inline: 2vw; }
  h1 { font-size: 1.55rem; }
  .strip { justify-content: center; }
  :root { --strip-room: 10rem; }
}

@media (prefers-reduced-motion: reduce) {
  .page * { animation: none !important; transition: none !important; }
}
