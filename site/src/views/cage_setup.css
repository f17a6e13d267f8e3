.doors { display: grid; grid-template-columns: 1.15fr 0.95fr 1.08fr 0.95fr 0.95fr; gap: 3px; }

.doors button {
  display: grid;
  justify-items: center;
  padding: 4px 0;
  border: 1.5px dashed #b9ad98;
  border-radius: 18px 18px 6px 6px;
  color: var(--muted-foreground);
  font-size: 0.66rem;
  text-decoration: line-through;
  --portrait-size: 2.1rem;
}

.doors button :global(.portrait) { filter: grayscale(1); opacity: 0.35; transition: 0.2s; }
.doors button:hover { border-color: var(--ink); }

.doors [aria-pressed="true"] {
  border: 1.5px solid #d8a742;
  background: var(--pale-gold);
  color: var(--ink);
  text-decoration: none;
}

.doors [aria-pressed="true"] :global(.portrait) { filter: none; opacity: 1; }

.piles { display: grid; grid-template-columns: 1fr 1fr; gap: 6px 10px; }
.pile { display: flex; align-items: center; justify-content: center; gap: 2px; }
.pile b { width: 1.3rem; text-align: center; font-variant-numeric: tabular-nums; }

.pile button {
  flex: none;
  width: 1.6rem;
  height: 1.6rem;
  border-radius: 50%;
  background: #ebdfc4;
  text-align: center;
  line-height: 1;
}

.pile button:hover:enabled { background: var(--gold); }
.pile button:disabled { opacity: 0.35; }
small { text-align: center; font-size: 0.75rem; }

@media (width < 28rem) {
  .doors { gap: 1px; }
  .doors button { font-size: 0.58rem; --portrait-size: 1.9rem; }
  .piles { gap: 6px 2px; }
  .pile { gap: 0; }
}
