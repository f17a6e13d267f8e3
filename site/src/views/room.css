.room { display: grid; }
.room > span, .room::after { grid-area: 1 / 1; }
.room::after { content: attr(data-longest); visibility: hidden; }

.rows { min-height: calc(var(--rows) * var(--row-height)); }
.rows :global(li) { height: var(--row-height); }
