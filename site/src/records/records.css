.columns { --column-width: 20rem; --gap: 1rem; align-items: stretch; }
.list { max-height: 22rem; overflow-y: auto; }
.list :global(:is(span, small)) { white-space: normal; }
.badge { flex: none; }
