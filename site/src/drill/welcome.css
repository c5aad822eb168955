.welcome { max-width: 62rem; }

hgroup { padding-top: clamp(0rem, 3vh, 2rem); text-align: center; }
h1 { font-size: clamp(1.7rem, 4.5vw, 2.6rem); font-weight: 500; line-height: 1.15; }
hgroup p { margin: 0.75rem auto 0; max-width: none; font-size: 1.05rem; }

.example {
  display: flex;
  flex-wrap: wrap;
  align-items: start;
  justify-content: center;
  gap: 0.5rem 1.5rem;
}
.arrow { margin-top: 1.4rem; color: var(--muted-foreground); font-size: 1.5rem; }

.lessons {
  display: grid;
  grid-template-columns: repeat(auto-fit, minmax(13rem, 1fr));
  gap: 0.9rem 2rem;
  margin-top: 1.5rem;
  padding-top: 1.5rem;
  border-top: 1px solid var(--border);
}
.lessons dd { margin: 0.25rem 0 0; }

.start { display: grid; justify-items: center; gap: 1.25rem; margin-top: 0.75rem; }
.start .row { justify-content: center; }

@media (max-width: 60rem) {
  .example { flex-direction: column; align-items: center; }
  .arrow { margin: 0; rotate: 90deg; }
}

/* On a phone the lesson fills the screen, so the buttons go above it. */
@media (max-width: 40rem) {
  .welcome { display: flex; flex-direction: column; }
  .bench { order: 1; }
}
