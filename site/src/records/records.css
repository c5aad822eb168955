.columns { --column-width: 20rem; --gap: 1rem; align-items: stretch; }
.list { max-height: 24rem; overflow-y: auto; }
.badge { flex: none; }
