.term, .pieces, .lack { overflow-wrap: anywhere; }
.readings { display: grid; grid-template-columns: minmax(0, 1fr); gap: 0.6rem; padding-block: 0.4rem; }
.reading { display: flex; flex-wrap: wrap; align-items: center; gap: 0.25rem 1rem; }
.reading > div { flex: 1 1 12rem; }
.reading > .reason { flex-basis: 100%; }
.nouns { display: flex; flex-wrap: wrap; gap: 0.3rem 0.8rem; margin-top: 0.2rem; font-size: 0.85rem; }
.reason, .more { margin: 0; color: var(--muted-foreground); font-size: 0.9rem; }
