.problems { max-height: 12rem; margin-top: 0.5rem; overflow-y: auto; color: var(--missed); }
