.notes { container-type: inline-size; --background: var(--paper); --card: var(--paper); --border: #e6d9ba; --morsel-size: 1.05rem; }
.notes :global(tr) { --row-background: var(--paper); }
.notes :global(th) { background: var(--paper); }
.notes p { margin: 0; }
h2 small { color: var(--muted-foreground); font-size: 0.9rem; font-style: italic; font-weight: 400; }
.tag { font: 700 1.05rem var(--font-heading); }

/* The table would pad a cell more while it has a note, and that would move the chart. */
.notes :global(td) { padding-block: 0.25rem; }

/* A mark can reorder sorted rows, and the browser would scroll the page to follow one. Ruling out
   the table alone would miss what's positioned inside it. */
.notes :global(*) { overflow-anchor: none; }

.count { display: inline-grid; justify-items: end; color: var(--muted-foreground); line-height: 1.15; }
.count > span { display: flex; align-items: center; gap: 0.3rem; }
.count b { color: var(--ink); font-size: 1.05rem; }
.note { font-size: 0.72rem; text-align: end; }
.note small { color: #b0391a; font-size: inherit; }
.fit { display: inline-flex; align-items: center; gap: 0.25rem; }

.surprise { padding: 0.45rem 0.7rem; border-radius: 8px; background: var(--pale-gold); font-size: 0.9rem; }

/* The table is squeezed to fit a phone, since its rows are only useful when they line up. */
@container (width < 44rem) {
  .notes :global(:is(th, td)) { padding-inline: 0.15rem; font-size: 0.72rem; }
  .notes :global(th button) { margin: 0; padding-inline: 0; font-size: inherit; }
  .notes :global(th svg), .count :global(.morsel) { display: none; }
  .notes :global(.guest-list) { gap: 0; --portrait-size: clamp(0.9rem, 4.2cqw, 1.6rem); }
  .count > span { gap: 0.15rem; align-items: baseline; }
  .note { font-size: 0.62rem; }
  .fit > span { position: absolute; clip-path: inset(50%); width: 1px; overflow: hidden; }
}
