.answer { display: flex; flex-wrap: wrap; justify-content: center; gap: 0.75rem; }

.word-field { flex: 0 1 22rem; min-width: 0; }
input { width: 100%; height: 3.25rem; font: 1.4rem var(--font-heading); }

.letters { display: flex; align-items: center; gap: 0.3rem; margin-top: 0.4rem; }
.letters button { min-width: 2.2rem; font-size: 1rem; }
.letters small { margin-left: auto; }
