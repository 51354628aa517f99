@import "stet/look";

@palette { color: #27407a; gray: warm }

:root {
  --font-serif: "Iowan Old Style", Charter, "Palatino Linotype", Georgia, "Liberation Serif", serif;
  --font-heading: var(--font-serif);
  --radius: 5px;

  --cream: #f7f0de;
  --paper: #fffdf7;
  --blue-paper: #dde7fa;
  --rule: #ded2b6;
  --ink: #27407a;
  --pencil: #6a5a3c;
  --red-ink: #b02c25;
  --honey: #efb83e;
}

h2 { font-family: var(--font-serif); letter-spacing: 0 }

dialog h2 { font-size: 1.4rem }
dialog form > p { margin-block: 0 }

body { background: var(--cream) }

.app {
  display: grid;
  grid-template: auto minmax(0, 1fr) / minmax(0, 1fr) 23rem;
  height: 100dvh;
  --secondary: #efe6cf;
  --accent: #e7dbbd;
  background: var(--cream);
}

#side { outline: none; overflow-y: auto; border-left: 1px solid var(--rule); background: var(--paper) }

.toasts { --toasts-inset: auto auto 3rem 1rem }

/* The shade is deepest at the ways in, and fades with each step outward. */
.app * { --shade: color-mix(in oklab, var(--honey) calc(62% * pow(0.68, var(--step, 1) - 1) + 4%), var(--cream)) }

@media (max-width: 52rem) {
  .app { grid-template: auto min(100vw + 2rem, 75dvh) auto / minmax(0, 1fr); height: auto }
  #side { overflow: visible; border-top: 1px solid var(--rule); border-left: 0 }
}

@media (prefers-reduced-motion: reduce) {
  .app * { animation: none !important; transition: none !important }
}
