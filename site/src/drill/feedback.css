h1.eyebrow { color: var(--missed); font-size: 0.9rem; text-align: center; }
h1.right { color: var(--right); }

.meaning { margin: 0.6rem auto 0; color: var(--muted-foreground); text-align: center; }

.marks { display: grid; grid-template-columns: 1fr; gap: 0.25rem; margin: 0; }
.marks > div {
  display: flex;
  flex-wrap: wrap;
  gap: 0.25rem 1rem;
  padding: 0.6rem 0.8rem;
  border-radius: var(--radius);
}
.marks dt {
  display: flex;
  flex: 0 0 9.5rem;
  align-items: center;
  align-self: start;
  gap: 0.6rem;
  color: inherit;
  font-weight: 600;
}
.marks dd { flex: 1 1 15rem; margin: 0; overflow-wrap: anywhere; }
.is-right { background: color-mix(in srgb, var(--right) 7%, transparent); }
.is-missed { background: color-mix(in srgb, var(--missed) 9%, transparent); }
.is-unmarked { background: var(--muted); color: var(--muted-foreground); }

.traced { text-align: center; }
.traced ul {
  display: flex;
  flex-wrap: wrap;
  justify-content: center;
  gap: 0.4rem;
  margin: 0.5rem 0 0;
  padding: 0;
  list-style: none;
}
.traced li {
  margin: 0;
  padding: 0.25rem 0.8rem;
  border-radius: 1rem;
  background: color-mix(in srgb, var(--link) 25%, transparent);
  font-size: 0.9rem;
}

.next { justify-self: center; }
