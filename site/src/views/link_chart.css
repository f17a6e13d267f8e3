.chart {
  display: grid;
  grid-template-columns: repeat(2, minmax(0, 1fr));
  gap: 0.3rem 0.7rem;
  width: min(100%, 28rem);
  margin: 0.3rem auto 0;
  --background: var(--paper);
  --card: var(--paper);
  --portrait-size: 1.7rem;
  --morsel-size: 1.4rem;
}

h3 { margin: 0; color: var(--muted-foreground); font: italic 0.9rem var(--font-heading); }
.how { grid-column: 1 / -1; margin: 0; color: var(--muted-foreground); font-size: 0.8rem; }

.chart :global(table) { width: 100%; table-layout: fixed; }
.chart :global(tr) { --row-background: var(--paper); }
.chart :global(:is(th, td)) { height: auto; padding: 1px; border: 0; background: none; box-shadow: none; }
.heading { display: grid; place-items: center; height: var(--portrait-size); }

.box {
  display: grid;
  place-items: center;
  width: 100%;
  height: 1.9rem;
  border: 1.5px solid #d9caa6;
  border-radius: 6px;
  background: #fffdf6;
  outline-offset: -1px;
  touch-action: manipulation;
}

.box:hover { border-color: var(--ink); }
.drawn { border-color: var(--visitor); background: var(--visitor); color: #fff; }
.crossed { background: #efe3c6; color: var(--ink); }
.named { border-color: var(--ink); box-shadow: inset 0 0 0 4px var(--gold); }

/* Forced colors drop shadows. */
@media (forced-colors: active) {
  .named { border-width: 5px; }
}
