.links { display: block; width: 100%; overflow: visible; }
text { fill: var(--muted-foreground); font: italic 14px var(--font-heading); }

.node { position: absolute; min-height: 0; padding: 0; border-radius: 12px; translate: -50% -50%; }
.node:disabled { opacity: 1; cursor: default; }
.node:enabled:not(:has(.dish)) { touch-action: none; }

.face {
  display: grid;
  place-content: center;
  justify-items: center;
  width: 100%;
  height: 100%;
  border: 2px solid var(--visitor, #d9caa6);
  border-radius: 12px;
  background: #fffdf6;
  font-size: 3.2cqw;
  line-height: 1.15;
  transition: box-shadow 0.15s, background-color 0.15s;
  --portrait-size: 11cqw;
  --morsel-size: 10cqw;
}

.dish { gap: 1.2cqw; }
.face small { color: var(--muted-foreground); font-size: 2.9cqw; }
.node:hover:enabled .face, [aria-pressed="true"] .face { background: var(--pale-gold); }
.target .face { box-shadow: 0 0 0 3px var(--gold); }

/* Forced colors drop shadows. */
@media (forced-colors: active) {
  .target .face { border-style: dashed; }
  [aria-pressed="true"] .face { color: var(--ink); }
}
