.summary { max-width: 58rem; }

.scores {
  display: flex;
  justify-content: center;
  gap: clamp(0.5rem, 4vw, 3rem);
  margin: 0;
  text-align: center;
}
.scores dd {
  display: grid;
  place-items: center;
  width: 5.25rem;
  height: 5.25rem;
  margin: 0.4rem auto 0;
  border-radius: 50%;
  background:
    radial-gradient(closest-side, var(--card) 79%, transparent 81%),
    conic-gradient(var(--right) var(--share), var(--wood) 0);
  font: 1.2rem var(--font-heading);
}

.words {
  display: grid;
  grid-template-columns: repeat(auto-fit, minmax(min(21rem, 100%), 1fr));
  gap: 0.7rem 1rem;
  margin: 0;
  padding: 1.5rem 0 0;
  border-top: 1px solid var(--border);
}
.words li { display: flex; flex-wrap: wrap; align-items: center; gap: 0.2rem 0.5rem; margin: 0; }
.words small { color: var(--missed); }
