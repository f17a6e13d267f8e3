.arrow { color: var(--visitor); }
.halo { fill: none; stroke: var(--paper); stroke-width: 5.5; }
.shaft { fill: none; stroke: currentColor; stroke-width: 3; stroke-linecap: round; }
.head { fill: currentColor; }
