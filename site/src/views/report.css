header { display: flex; align-items: center; justify-content: space-between; gap: 0.5rem; }
h2:focus { outline: none; }
p { margin: 0; }

.stars { flex: none; color: #a8987a; font-size: 1.5rem; line-height: 1; }
.earned { display: inline-block; color: #e8a30c; animation: pop 0.5s 0.2s backwards; }
.earned:nth-child(2) { animation-delay: 0.5s; }
.earned:nth-child(3) { animation-delay: 0.8s; }
@keyframes pop { from { scale: 0; } 70% { scale: 1.5; } }

.legend { display: flex; justify-content: center; gap: 1.2rem; color: var(--muted-foreground); font-size: 0.8rem; }
.legend i { display: inline-block; width: 1.7rem; margin-right: 0.35rem; border-top: 3px solid var(--ink); vertical-align: middle; }
.legend .dashed { border-top-style: dashed; background: var(--gold); box-shadow: 0 0 0 3px var(--gold); }
.legend .dotted { border-top: 3px dotted #8d857b; }

.errors { display: grid; gap: 0.5rem; max-height: 13rem; margin: 0; padding: 0; overflow-y: auto; }
.errors li { display: grid; margin: 0; padding-left: 0.6rem; border-left: 3px solid var(--visitor); }
.errors small { color: var(--muted-foreground); }
