.suggestion { display: flex; flex-wrap: wrap; align-items: start; gap: 0.4rem 0.8rem; padding: 0.6rem 1rem; background: #211f3b; color: #f1edff; }
button { flex: none; height: var(--big-button-size); border: 1px solid #5a5788; background: none; }
button:hover:enabled { background: #2a2848; }
.suggestion > div { flex: 1 1 14rem; align-self: center; }
p { margin: 0; font-size: 0.9rem; }
small { display: block; color: #b9b4d6; font-size: 0.8rem; }
