.line {
  --mark-height: 1rem;
  --strip-height: calc(var(--card-height) + var(--mark-height) + 4.4rem);
  display: flex;
  align-items: center;
  justify-content: center;
  gap: var(--card-gap);
  height: var(--strip-height);
}

.for-b { flex-direction: row-reverse }

.first-hint { max-width: 15rem; margin: 0 1rem var(--mark-height); font-size: 0.95rem; line-height: 1.3; text-align: center }

.slot {
  position: relative;
  flex: 0 0 min(var(--card-width), 7.3%);
  min-width: 0;
  height: var(--card-height);
  margin-bottom: var(--mark-height);
  padding: 0;
  border-radius: 0.5rem;
  background: #110e10d9;
  color: var(--faint);
  outline-offset: 3px;
  cursor: pointer;
}

/* Only the card's top and its tab show, to compare with its neighbor's. */
.ghost-card { display: block; opacity: 0.6; transition: opacity 0.15s }
.ghost-card :global(.song-card) { background: none }
.ghost-card :global(:is(.meter, .title)) { opacity: 0 }

.offer {
  position: absolute;
  inset: 0;
  display: grid;
  place-content: center;
  justify-items: center;
  gap: 0.15rem;
  border: 2px dashed;
  border-radius: inherit;
}

.offer .caps { letter-spacing: 0.02em; line-height: 1.2; text-align: center }
.gains { display: grid; justify-items: center; font: 700 clamp(0.8rem, 1.5vw, 1.2rem) / 1.3 var(--font-heading); white-space: nowrap }
.gains small { color: inherit; font-size: 0.65em }
.scores { color: var(--orange) }

.aimed { color: var(--paper); box-shadow: 0 0 1.5rem var(--orange) }
.aimed .ghost-card { opacity: 1 }

@media (hover: hover) {
  .slot:hover .ghost-card { opacity: 1 }
  .slot:hover { color: var(--paper) }
}

/* On a phone the two ends become buttons below the tape, which then has the whole width. */
@media (width < 46rem) {
  .line {
    display: grid;
    grid-template: var(--strip-height) 3.3rem / 1fr 1fr;
    gap: 0 0.5rem;
    height: auto;
  }

  .line > :global(:not(button)) { grid-area: 1 / 1 / 2 / 3; justify-self: center; max-width: 100% }
  .slot { grid-row: 2; width: 100%; height: 3rem; margin-bottom: 0.3rem }
  .ghost-card { display: none }
  .offer { gap: 0 }
  .gains { grid-auto-flow: column; gap: 0.4rem; font-size: 0.9rem }
}
