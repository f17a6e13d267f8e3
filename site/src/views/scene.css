/* The sky's colors are registered, so that one hour can fade into the next. */
@property --zenith { syntax: "<color>"; inherits: true; initial-value: #3b3470; }
@property --horizon { syntax: "<color>"; inherits: true; initial-value: #f59e6b; }

.scene {
  overflow: hidden;
  border-radius: var(--panel-radius);
  background: var(--ground) url(/cobbles.svg);
  transition: --zenith 0.9s, --horizon 0.9s, background-color 0.9s;
}

.dusk {
  --zenith: #3b3470;
  --horizon: #ffa768;
  --ground: #6c5b72;
  --lighting: brightness(0.72) saturate(1.05);
  --lamp: #ffd978;
  --starlight: 0.55;
  --sun-depth: 130px;
}

.sky { position: relative; height: 12.5rem; background: linear-gradient(var(--zenith), var(--horizon) 75%); }
h2 { position: absolute; top: 0.9rem; left: 1.2rem; margin: 0; color: #fff; font-size: 1.5rem; }

.cages {
  position: relative;
  display: grid;
  grid-template-columns: repeat(3, minmax(0, 1fr));
  gap: 1rem;
  margin-top: -3.6rem;
  padding: 0 1rem 1rem;
}

.cage { display: grid; grid-template-rows: auto 1fr; }
