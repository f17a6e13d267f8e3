.thread { stroke: var(--visitor); stroke-width: 3; stroke-dasharray: 1 7; stroke-linecap: round; }
.caption { margin: 0; color: var(--muted-foreground); font-size: 0.85rem; }
