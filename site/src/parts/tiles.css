.tiles {
  display: flex;
  flex-wrap: wrap;
  justify-content: center;
  row-gap: 0.3em;
  font: clamp(1.15rem, 5.4vw, 2.4rem) / 1.2 var(--font-heading);
}

.tile {
  position: relative;
  display: block;
  padding: 0.5em 0.6em;
  border-radius: 0.25em;
  background: var(--tile, var(--wood));
  color: var(--ink, var(--foreground));
  overflow-wrap: anywhere;
}

/* A circle makes the knob on a piece's right, and another the socket on its left. */
.tile::before,
.tile::after {
  position: absolute;
  z-index: 1;
  top: calc(50% - 0.27em);
  width: 0.54em;
  height: 0.54em;
  border-radius: 50%;
}
.tile::before { left: -0.16em; background: var(--card); }
.tile::after { right: -0.38em; background: inherit; }

.loose { column-gap: 0.8em; }
.loose small { color: inherit; font-size: 0.6em; font-style: italic; }
.part:not(:first-child) .tile { padding-left: 0.75em; }
.part:not(:first-child) .tile::before,
.part:not(:last-child) .tile::after { content: ""; }

.meaning {
  display: block;
  margin-top: 0.4rem;
  color: var(--muted-foreground);
  font: 0.9rem var(--font-sans);
  text-align: center;
}

/* Joined pieces have almost no padding between them, so that they read as one word. */
.joined { align-items: center; }
.joined .tile { padding-inline: 0.06em; border-radius: 0; animation: snap 0.45s ease-out; }
.joined .tile + .tile { box-shadow: -1px 0 var(--card); }
.joined .article + .tile { padding-left: 0.6em; border-radius: 0.25em 0 0 0.25em; animation: none; }
.joined .tile:last-child { padding-right: 0.6em; border-radius: 0 0.25em 0.25em 0; }
.article { margin-right: 0.4em; color: var(--ink); font-style: italic; }

.joined-word { font: 1.1em var(--font-heading); }
.joined-word > span { padding: 0.12em 0.05em; background: var(--tile); color: var(--ink); }
.joined-word > span + span { margin-left: 1px; }
.joined-word > i { display: inline-block; min-width: 1.7em; color: var(--ink); white-space: pre; }
.joined-word > i + span { padding-left: 0.35em; border-radius: 0.25em 0 0 0.25em; }
.joined-word > :last-child { padding-right: 0.35em; border-radius: 0 0.25em 0.25em 0; }

.noun-tag {
  padding: 0.12em 0.35em;
  border-radius: 0.25em;
  background: var(--tile);
  color: var(--ink);
  font: 1.1em var(--font-heading);
  white-space: nowrap;
}
.noun-tag small { display: inline; color: inherit; font-size: 0.75em; font-style: italic; }

mark { padding: 0 0.06em; border-radius: 0.15em; background: var(--link); color: #3b2c00; }

@keyframes snap {
  from { translate: 0.9em 0; }
}

@media (prefers-reduced-motion: reduce) {
  .joined .tile { animation: none; }
}
