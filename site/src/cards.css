.song-card {
  container-type: inline-size;
  display: grid;
  grid-template-rows: minmax(0, 1fr) auto;
  width: 100%;
  height: var(--card-height);
  overflow: hidden;
  border-radius: var(--card-radius, 0.5rem);
  background: var(--paper);
  box-shadow: 0 0.2rem 0.5rem #0008;
  color: var(--ink);
  user-select: none;
}

.face { display: grid; grid-template-rows: auto minmax(0, 1fr) auto; grid-template-columns: 100% }

.top, .tab { display: flex; align-items: center; justify-content: space-between; padding: 0 8cqw }
.top { height: 1.9rem; background: var(--mood); font-size: 1.05rem }
.top :global(svg), .tab :global(svg) { flex: none; width: 1em; height: 1em }
.bpm { font-weight: 800; font-variant-numeric: tabular-nums }

.meter { width: 84cqw; height: calc(100% - 0.45rem); margin: 0.45rem 8cqw 0; fill: #2a222614 }
.meter .lit { fill: color-mix(in srgb, var(--mood) 88%, black) }

.title {
  display: grid;
  place-items: center;
  height: 2.2rem;
  padding: 0 4cqw;
  font: 700 clamp(0.62rem, 13cqw, 0.8rem) / 1.05 var(--typed);
  letter-spacing: -0.03em;
  text-align: center;
}

.tab {
  height: 1.7rem;
  border-top: 0.2rem solid var(--mood);
  background: color-mix(in srgb, var(--mood) 22%, var(--night));
  color: var(--mood);
  font-size: 0.95rem;
}

.tab:not(:has(.range)) { justify-content: center }
.range { font-size: clamp(0.58rem, 13cqw, 0.75rem); font-weight: 700; white-space: nowrap }

.unheard {
  grid-template-rows: auto auto;
  place-content: center;
  justify-items: center;
  gap: 0.4rem;
  background: repeating-linear-gradient(-45deg, #fff1 0 0.3rem, transparent 0 0.6rem) color-mix(in srgb, var(--mood) 25%, var(--night));
  box-shadow: inset 0 0 0 2px var(--mood);
  color: var(--mood);
}

.unheard b, .unheard :global(svg) { font-size: clamp(1rem, 32cqw, 1.8rem) }

/* On a phone, a long tape leaves room only for what scores. */
@container (width < 4.1rem) {
  .top { flex-direction: column; justify-content: center; gap: 0.1rem; height: 2.4rem; padding: 0 }
  .bpm { font-size: 0.72rem; line-height: 1 }
  .meter { height: calc(100% - 0.7rem); margin-top: 0.35rem }
  .title { height: 0; overflow: hidden }
  .range { width: 0; overflow: hidden }
  .tab { justify-content: center }
}
