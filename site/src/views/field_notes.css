.notes { --background: var(--paper); --card: var(--paper); --border: #e6d9ba; --morsel-size: 1.05rem; }
.notes :global(tr) { --row-background: var(--paper); }
.notes :global(th) { background: var(--paper); }
.notes p { margin: 0; }
.tag { font: 700 1.05rem var(--font-heading); }

.count { display: inline-grid; justify-items: end; color: var(--muted-foreground); line-height: 1.15; }
.count > span { display: flex; align-items: center; gap: 0.3rem; }
.count b { color: var(--ink); font-size: 1.05rem; }
.count small { color: #b0391a; font-size: 0.72rem; }
.fit { display: inline-flex; align-items: center; gap: 0.25rem; }

.surprise { padding: 0.45rem 0.7rem; border-radius: 8px; background: #ffedb8; font-size: 0.9rem; }
