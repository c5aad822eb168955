@import "stet/look";

@palette { color: #17558c; gray: warm }

:root {
  --font-size: 16px;
  --font-heading: "Iowan Old Style", "Palatino Linotype", Charter, Georgia, "DejaVu Serif", serif;
  --radius: 10px;
  --paper: light-dark(#f8f4ec, #141210);
  --wood: light-dark(#ede2cd, #40382b);
  --link: #ffd23f;
  --right: light-dark(#1c7040, #7bd8a0);
  --missed: light-dark(#b3261e, #ff9d94);
}

body, .shell { background: var(--paper); }

/* Each gender has the same color everywhere. */
.en { --tile: light-dark(#cfe4f7, #1d4062); --ink: light-dark(#0f3f6b, #d3e8fb); }
.ett { --tile: light-dark(#e9d7f3, #4d2f61); --ink: light-dark(#56247a, #eedcfa); }

.bench {
  padding: clamp(1rem, 4vw, 2.25rem);
  border: 1px solid var(--border);
  border-radius: 18px;
  background: var(--card);
  box-shadow: 0 12px 32px -20px rgb(60 40 0 / 0.35);
}

.panel {
  --background: var(--card);
  display: flex;
  flex-direction: column;
  gap: 0.75rem;
  padding: clamp(1rem, 3vw, 1.5rem);
  border: 1px solid var(--border);
  border-radius: 14px;
  background: var(--card);
}

.sample-note { max-width: none; background: var(--wood); }
.unreadable { margin: 1rem auto 0; }

.eyebrow {
  color: var(--muted-foreground);
  font: 600 0.78rem var(--font-sans);
  letter-spacing: 0.08em;
  text-transform: uppercase;
}

.swedish { font: 1.1em var(--font-heading); }

button.large { min-width: 9rem; height: 2.9rem; padding-inline: 1.5rem; font-size: 1.05rem; }

.exercise { display: grid; grid-template-columns: minmax(0, 1fr); gap: 1.5rem; max-width: none; }
.exercise hgroup { text-align: center; }
.exercise hgroup p { max-width: none; }
.exercise hgroup h1 {
  margin-top: 0.3rem;
  outline: none;
  font-size: clamp(1.5rem, 5vw, 2.1rem);
  font-weight: 500;
}
