.cage-card { position: relative; gap: 0.25rem; align-content: space-between; font-size: 0.8rem; }

/* A row is as tall as its portrait, and has room for two lines. */
.log { --row-height: 1.5rem; --portrait-size: var(--row-height); --morsel-size: 1rem; }
ol { margin: 0; padding: 0; line-height: calc(var(--row-height) / 2); }
li { display: flex; align-items: center; gap: 0.35rem; margin: 0; }
li b { display: inline-flex; align-items: center; gap: 1px; }
.waiting { opacity: 0.35; }

.tally { margin: 0; padding-top: 0.3rem; border-top: 1px solid #e6d9ba; text-align: center; font-variant-numeric: tabular-nums; }

.mismatch {
  position: absolute;
  top: -0.7rem;
  right: 0.5rem;
  margin: 0;
  padding: 0.1rem 0.6rem;
  border-radius: 1rem;
  background: #b0391a;
  color: #fff;
  font-weight: 700;
}
