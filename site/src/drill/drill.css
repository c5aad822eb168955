.round { max-width: 54rem; }

.steps { display: flex; flex: 1; gap: 4px; }
.steps span { flex: 1; height: 8px; border-radius: 4px; background: var(--wood); }
.steps .now { background: var(--primary); }
.steps .right { background: var(--right); }
.steps .missed { background: var(--missed); }

.follow-up {
  display: flex;
  align-items: center;
  gap: 0.5rem;
  width: fit-content;
  margin: 0 auto 1.25rem;
  padding: 0.3rem 0.9rem;
  border-radius: 1rem;
  background: color-mix(in srgb, var(--link) 25%, transparent);
  font-size: 0.9rem;
}
