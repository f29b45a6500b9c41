@import "stet/look";

@palette { color: #c8402f; gray: warm }

:root {
  --background: light-dark(#fbf3e2, #191512);
  --font-size: 1rem;
  --font-heading: "Iowan Old Style", "Palatino Linotype", Georgia, "Liberation Serif", serif;
  --font-figures: ui-monospace, Menlo, Consolas, "Liberation Mono", monospace;
  --radius: 0.7rem;

  /* The drawings keep these colors in both light and dark mode. */
  --room: #17474a;
  --room-light: #1d5356;
  --paper: #fffaf0;
  --ink: #2c1a10;
  --butter: #ffcf3f;
  --jam: #e2553f;
}

main { display: grid; grid-template-columns: minmax(0, 1fr); gap: 1rem; max-width: 72rem; margin: 0 auto; padding: 1rem clamp(0.75rem, 3vw, 2rem) 3rem }
h2, h3 { font-family: var(--font-heading); font-weight: 700 }

.toast { overflow-wrap: anywhere }
.definitions { position: absolute; width: 0; height: 0 }
.masthead { display: flex; flex-wrap: wrap; align-items: center; gap: 0.4rem 0.6rem }
.masthead > svg { width: 2.2rem; rotate: -10deg }
.masthead h1 { flex: 1; margin: 0; font-size: clamp(1.05rem, 4vw, 1.35rem); font-weight: 700 }

@media (prefers-reduced-motion: reduce) {
  * { animation: none !important; transition: none !important }
}
