@import "stet/look";

@palette { color: #a8481f; gray: warm }

:root {
  --font-heading: "Iowan Old Style", "Palatino Linotype", Palatino, Georgia, serif;
  --radius: 8px;
  --paper: light-dark(#f4efe6, #171513);
  --rust: light-dark(#b4552a, #d27c42);
  --rest: light-dark(#17705f, #5fd0b6);
  --tip: light-dark(#b3263e, #ff8b9b);
  --gold: #ffd166;
}

html, body { background: var(--paper) }

main { max-width: 92rem; margin: 0 auto; padding: 1rem clamp(0.6rem, 2vw, 1.75rem) 2rem }

.masthead { display: flex; flex-wrap: wrap; align-items: center; justify-content: space-between; gap: 0.5rem 2rem; margin-bottom: 0.9rem }
.masthead h1 { margin: 0; font-size: clamp(1.5rem, 3vw, 2rem) }
.masthead p { margin: 0; color: var(--muted-foreground) }

/* There's room for "My last design", so the others don't move under the pointer when it comes. */
.presets { display: flex; flex-wrap: wrap; width: 26rem; --thumbnail: 2.6rem }
.presets button { flex-direction: column; gap: 0.15rem; height: auto; padding: 0 0.6rem 0.3rem; font-size: 0.8rem }

#unopened { margin: 0 0 0.9rem; color: var(--tip); font-weight: 600 }

.bench { display: grid; grid-template-columns: minmax(0, 10fr) minmax(0, 12fr); gap: 1rem; align-items: start }
.column { display: grid; grid-template-columns: minmax(0, 1fr); gap: 1rem }

.panel { background: var(--card); border: 1px solid var(--border); border-radius: 12px; overflow: hidden }
.panel > header { display: flex; flex-wrap: wrap; align-items: center; gap: 0.4rem; min-height: 3rem; padding: 0.5rem 1rem }
.panel h2 { margin: 0 auto 0 0; font: 600 1.2rem var(--font-heading) }

.pose-number {
  display: inline-grid;
  place-content: center;
  flex: none;
  width: 1.25rem;
  height: 1.25rem;
  border-radius: 50%;
  background: var(--rest);
  color: var(--card);
  font-size: 0.75rem;
  font-weight: 700;
}

@media (max-width: 60rem) {
  .bench { grid-template-columns: minmax(0, 1fr) }
  .column { display: contents }
  #summary { order: -1 }
}

@media (max-width: 32rem) {
  .panel > header h2 { width: 100% }
}
