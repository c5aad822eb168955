.exercise .word {
  margin-block: 1.25rem 0.25rem;
  font-size: clamp(1.6rem, 7vw, 3.2rem);
  overflow-wrap: anywhere;
}

.choices { display: flex; justify-content: center; gap: 1rem; }
.choices button {
  flex: 0 1 10rem;
  height: 5rem;
  border: none;
  background: var(--tile);
  color: var(--ink);
  font: italic 2rem var(--font-heading);
}
.choices button:hover { box-shadow: inset 0 0 0 2px var(--ink); }
