.progress { display: flex; justify-content: space-between; gap: 1rem; margin: 0; padding-top: 0.7rem; border-top: 1px solid #e6d9ba; }
.progress div + div { text-align: end; }
.rule { margin: -0.4rem 0 0; font-size: 0.85rem; }
dt { color: var(--muted-foreground); font-size: 0.8rem; }
dd { margin: 0; font: 700 1.6rem var(--font-heading); }
footer { display: flex; gap: 0.5rem; }
footer button { flex: 1; height: var(--big-button-size); }
