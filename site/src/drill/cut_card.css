form { container-type: inline-size; }

/* The word is as large as it can be on one line. */
.cuttable {
  display: flex;
  flex-wrap: wrap;
  justify-content: center;
  margin-top: 0.75rem;
  font: clamp(1.2rem, 118cqw / var(--letters), 3.6rem) / 1.6 var(--font-heading);
  user-select: none;
}
.cuttable span { align-self: center; }

/* A gap's button reaches over the letters beside it, so that it's easy to hit. */
.gap {
  position: relative;
  width: 0.7em;
  min-width: 0;
  min-height: 3rem;
  margin-inline: -0.28em;
  padding: 0;
  background: none;
  color: transparent;
  font: inherit;
  transition: width 0.15s, color 0.15s;
}
.gap::before {
  content: "";
  position: absolute;
  inset: 8% auto 8% calc(50% - 1px);
  border-left: 2px dashed;
}
.gap :global(svg) {
  position: absolute;
  bottom: 96%;
  left: 50%;
  margin: 0;
  font-size: 1.2rem;
  translate: -50% 0;
  rotate: 90deg;
}
.gap:focus-visible { color: var(--muted-foreground); }
@media (hover: hover) {
  .gap:hover { color: var(--muted-foreground); }
}
.gap[aria-pressed="true"] { width: 1.15em; color: var(--primary-text); }

.how { margin-inline: auto; text-align: center; }

.piece {
  display: flex;
  flex-wrap: wrap;
  align-items: center;
  justify-content: space-between;
  gap: 0.5rem 1rem;
  padding-block: 0.75rem;
  border-top: 1px solid var(--border);
}
.piece b { display: block; font: 1.4rem var(--font-heading); overflow-wrap: anywhere; }
.piece small { color: var(--muted-foreground); }

.changes { display: flex; flex-wrap: wrap; gap: 0.4rem; }
.changes [aria-pressed="true"] {
  border-color: transparent;
  background: var(--link);
  color: #3b2c00;
}
