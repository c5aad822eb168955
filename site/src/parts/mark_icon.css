.mark-icon {
  display: inline-grid;
  flex: none;
  place-items: center;
  width: 1.4rem;
  height: 1.4rem;
  border-radius: 50%;
  color: var(--card);
  vertical-align: middle;
}
.right { background: var(--right); }
.missed { background: var(--missed); }
.unmarked { color: var(--muted-foreground); }
