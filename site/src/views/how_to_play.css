h2:focus { outline: none; }
h3 { margin: 0; font: 700 1.1rem var(--font-heading); }
p, ul { margin: 0.8rem 0; color: var(--ink); }
ul { display: grid; gap: 0.4rem; padding-left: 1.1rem; }

.timetable {
  display: grid;
  grid-template-columns: repeat(5, 1fr);
  margin: 0;
  padding: 0.6rem 0.3rem;
  border-radius: 10px;
  background: var(--pale-gold);
  font-size: 0.8rem;
  --portrait-size: 2.8rem;
}

.timetable li { display: grid; justify-items: center; margin: 0; }
footer { display: flex; justify-content: end; }
