@import "stet/look";

@palette { color: #f2843c; gray: warm }

/* Each view's own styles are beside it, in src/. */
:root {
  --night: #261e24;
  --well: #151114;
  --panel: #332930;
  --paper: #f7eedb;
  --ink: #2a2226;
  --faint: #c2b4ac;
  --orange: #f2843c;
  --typed: "Courier Prime", "Courier New", "Liberation Mono", monospace;
  --font-heading: Rockwell, "Roboto Slab", Georgia, "DejaVu Serif", serif;
  color-scheme: dark;
}

body {
  min-height: 100dvh;
  background: radial-gradient(90rem 40rem at 50% 0, #45303a, transparent) no-repeat var(--night);
  color: var(--paper);
}

h2, h3 { font-family: var(--font-heading) }

button:not([class], [role], [aria-pressed]) { background: #f7eedb1f; color: var(--paper) }
button:not([class], [role], [aria-pressed], :disabled):hover { background: #f7eedb33 }

dialog { background: var(--panel); color: var(--paper) }

/* A question may have a friend's name in it, and a toast may have a link. */
dialog.confirm, .toast { overflow-wrap: anywhere }
.dialog-title { display: flex; align-items: center; justify-content: space-between; margin-bottom: 0.75rem }
.dialog-title h2 { margin: 0; font-size: 1.4rem }

.caps {
  font-size: 0.72rem;
  font-weight: 700;
  letter-spacing: 0.12em;
  text-transform: uppercase;
}

@media (prefers-reduced-motion: reduce) {
  *, ::before, ::after { animation: none !important; transition: none !important }
}
