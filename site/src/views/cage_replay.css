.cage-card { position: relative; gap: 0.25rem; align-content: space-between; font-size: 0.8rem; }
.log { margin: 0; padding: 0; line-height: 0.75rem; --portrait-size: 1.5rem; --morsel-size: 1rem; }

/* A row has room for two lines, so that what the web makes it say can't move the chart. */
li { display: flex; align-items: center; gap: 0.35rem; height: var(--portrait-size); margin: 0; }
li b { display: inline-flex; align-items: center; gap: 1px; }
.waiting { opacity: 0.35; }

.tally { margin: 0; padding-top: 0.3rem; border-top: 1px solid #e6d9ba; text-align: center; font-variant-numeric: tabular-nums; }

.mismatch {
  position: absolute;
  top: -0.7rem;
  right: 0.5rem;
  margin: 0;
  padding: 0.1rem 0.6rem;
  border-radius: 1rem;
  background: #b0391a;
  color: #fff;
  font-weight: 700;
}
