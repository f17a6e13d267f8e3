.arrow { color: var(--visitor); }
.halo { fill: none; stroke: var(--paper); stroke-width: 5.5; }
.shaft { fill: none; stroke: currentColor; stroke-width: 3; stroke-linecap: round; }
.head { fill: currentColor; }

.missed .halo { stroke: var(--gold); stroke-width: 9; }
.missed .shaft { stroke-dasharray: 6 7; }
.mistaken { color: #8d857b; }
.mistaken .shaft { stroke-width: 2.2; stroke-dasharray: 0.1 5; }
