.articles { display: flex; gap: 0.4rem; }
.articles button { min-width: 3.6rem; height: 3.25rem; font: italic 1.3rem var(--font-heading); }
.articles [aria-pressed="true"] {
  background: var(--tile);
  box-shadow: inset 0 0 0 2px var(--ink);
  color: var(--ink);
}

.check { text-align: center; }
.hint { min-height: 1.5em; margin: 0.5rem 0 -0.75rem; color: var(--missed); }
