/* The sky's colors are registered, so that one hour can fade into the next. */
@property --zenith { syntax: "<color>"; inherits: true; initial-value: #3b3470; }
@property --horizon { syntax: "<color>"; inherits: true; initial-value: #f59e6b; }

.scene {
  overflow: clip;
  outline: none;
  border-radius: var(--panel-radius);
  background: var(--ground) url(/cobbles.svg);
  transition: --zenith 0.9s, --horizon 0.9s, background-color 0.9s;
}

.at-dusk {
  --zenith: #3b3470;
  --horizon: #ffa768;
  --ground: #6c5b72;
  --lighting: brightness(0.72) saturate(1.05);
  --lamp: var(--gold);
  --starlight: 0.55;
  --sun-depth: 130px;
}

.at-dark {
  --zenith: #090a24;
  --horizon: #272c66;
  --ground: #25264a;
  --lighting: brightness(0.3) saturate(0.7);
  --lamp: #8a7443;
  --starlight: 1;
  --sun-depth: 150px;
}

.at-dawn {
  --zenith: #3f86c4;
  --horizon: #ffe2bd;
  --ground: #a8988a;
  --lighting: brightness(1.03) saturate(1);
  --lamp: #5a5a78;
  --starlight: 0;
  --sun-depth: 0px;
}

.sky { position: relative; aspect-ratio: 900 / 206; background: linear-gradient(var(--zenith), var(--horizon) 75%); }
h2 { position: absolute; top: 0.9rem; left: 1.2rem; margin: 0; color: #fff; font-size: 1.5rem; }

.cages {
  position: relative;
  display: grid;
  grid-template-columns: repeat(3, minmax(0, 1fr));
  gap: 1rem;
  margin-top: -3.6rem;
  padding: 0 1rem 1rem;
}

.cage { position: relative; display: grid; grid-template-rows: auto minmax(10.8rem, 1fr); }
.cage > :global(:not(.eyes)) { transition: filter 0.9s, opacity 0.9s; }
.cages[inert] :global(.cage-picture) { filter: brightness(0); opacity: 0.7; }
.cages[inert] :global(.cage-card) { opacity: 0; }

.eyes { position: absolute; inset: 0 0 auto; width: 100%; }
.eyes g { fill: #ffe36e; opacity: 0; animation: peek 1.1s 0.6s 2; }
.eyes g:nth-child(2) { animation-delay: 1s; }
.eyes g:nth-child(3) { animation-delay: 1.4s; }
@keyframes peek { 20%, 45%, 60%, 80% { opacity: 1; } 52% { opacity: 0; } }

/* On a phone the cages are stacked, each with its card beside it. */
@media (width < 50rem) {
  .sky { height: 9.5rem; aspect-ratio: auto; }
  h2 { font-size: 1.2rem; text-shadow: 0 1px 6px #0008; }
  .cages { grid-template-columns: minmax(0, 1fr); gap: 0.6rem; margin-top: 0.6rem; padding: 0 0.5rem 0.6rem; }
  .cage { grid-template: minmax(9.6rem, auto) / minmax(0, 2fr) minmax(13.2rem, 3fr); gap: 0.4rem; }
  .cage > :global(.cage-picture) { align-self: center; }
  .eyes { width: 38%; }
}
