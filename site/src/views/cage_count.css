.cage-card { --portrait-size: 2.1rem; align-content: space-evenly; justify-items: center; }
.counts { display: grid; grid-template-columns: repeat(4, 1fr); width: 100%; margin: 0; padding: 0; }
li { display: grid; justify-items: center; margin: 0; --morsel-size: 1.5rem; }
b { font: 700 1.9rem/1.2 var(--font-heading); }
small { color: var(--muted-foreground); font-size: 0.7rem; }
