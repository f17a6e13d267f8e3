.hints { container-type: inline-size; padding-top: 0.7rem; border-top: 1px solid #e6d9ba; }
.ask { display: flex; align-items: center; gap: 0.7rem; }
.ask button { flex: none; height: var(--big-button-size); }
small { color: var(--muted-foreground); font-size: 0.8rem; }

.answer { --row-height: 1.6rem; }
p { margin: 0; padding: 0.5rem 0 0.2rem; font-size: 0.9rem; line-height: 1.3rem; }
ul { margin: 0; padding: 0; font-size: min(3cqw, 0.8rem); --portrait-size: min(4cqw, 1.2rem); --morsel-size: 1.2em; }
li { display: grid; grid-template-columns: 1.6em auto repeat(4, 1fr); align-items: center; gap: 0.2em; margin: 0; }
li :global(.guest-list) { gap: 0; }
.left { display: flex; align-items: center; justify-content: end; color: var(--muted-foreground); white-space: pre; }
.left b { margin-left: 0.15em; color: var(--ink); }
