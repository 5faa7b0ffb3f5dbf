.page { max-width: 82rem; margin: 0 auto; padding: 0 1.25rem 1.5rem; background: none; color: inherit }

/* These are the four moods, as the stripes on a blank cassette's wrapper. */
.page::before {
  content: "";
  position: absolute;
  inset: 0 0 auto;
  height: 0.35rem;
  background: linear-gradient(90deg, #5aa2ee 25%, #c49af2 0 50%, #f7c948 0 75%, #f4694f 0);
}

header { display: flex; align-items: center; gap: 0.4rem; padding: 1.1rem 0 0.75rem }
hgroup { display: flex; flex-wrap: wrap; align-items: baseline; gap: 0 1rem; margin-right: auto }
hgroup p { margin: 0; color: var(--faint); font: 700 0.9rem var(--typed) }
header button { flex: none; color: var(--paper) }
header button[aria-pressed]:not(:hover) { background: none }
h1 { margin: 0; font-size: clamp(0.9rem, 4vw, 1.7rem); line-height: 1.15 }
h1 i { color: var(--orange); font-weight: 400 }
main { display: grid; grid-template-columns: 100%; gap: 1rem }

@media (width < 70rem) {
  header button span { display: none }
}

@media (width < 46rem) {
  hgroup { display: grid }
  hgroup p { font-size: 0.75rem }
  header button { min-width: 0; padding-inline: 0.5rem }
  .page { padding-inline: 0.5rem }
  header { gap: 0; padding: 0.75rem 0 0.4rem 0.25rem }
  main { gap: 0.6rem }
}
