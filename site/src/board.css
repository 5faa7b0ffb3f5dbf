.board {
  --card-width: 6rem;
  --card-height: 9.75rem;
  --card-gap: 0.35rem;
  display: grid;
  grid-template-columns: 100%;
  padding: 0.8rem 1rem;
  border-radius: 1rem;
  background: var(--well);
  box-shadow: inset 0 0.2rem 1rem #000, 0 1px #fff2;
}

.caption { display: flex; align-items: center; gap: 0.6rem; margin: 0; color: var(--faint); font-size: 0.85rem }
.caption span { display: flex; align-items: center; gap: 0.35rem }
.for-b { justify-content: end }

.letter {
  display: grid;
  flex: none;
  place-items: center;
  width: 1.6rem;
  height: 1.6rem;
  border-radius: 0.25rem;
  background: var(--paper);
  color: var(--ink);
  font: 800 1.05rem var(--font-heading);
}

.points { margin-left: auto; color: var(--orange); font: 700 1.25rem var(--font-heading); white-space: nowrap }

/* The brown band behind the cards is the tape itself. */
.line {
  display: flex;
  align-items: center;
  justify-content: center;
  gap: var(--card-gap);
  height: calc(var(--card-height) + 4.4rem);
  margin: 0 -1rem;
  padding: 0 1rem;
  background: linear-gradient(#2c1a12, #63391f 35%, #4a2917 60%, #2c1a12) center / 100% 3.4rem no-repeat;
}

.first-hint { max-width: 15rem; margin: 0 1rem; font-size: 0.95rem; line-height: 1.3; text-align: center }

.slot {
  position: relative;
  flex: 0 0 min(var(--card-width), 7.3%);
  min-width: 0;
  height: var(--card-height);
  padding: 0;
  border-radius: 0.5rem;
  background: #110e10d9;
  color: var(--faint);
  outline-offset: 3px;
  cursor: pointer;
}

/* Only the card's top and its tab show, to compare with its neighbor's. */
.ghost-card {
  display: block;
  opacity: 0.6;
  mask: linear-gradient(#000 1.9rem, transparent 0 calc(100% - 1.7rem), #000 0);
  transition: opacity 0.15s;
}

.offer {
  position: absolute;
  inset: 0;
  display: grid;
  place-content: center;
  justify-items: center;
  gap: 0.15rem;
  border: 2px dashed;
  border-radius: inherit;
}

.offer .caps { letter-spacing: 0.02em; text-align: center }
.gain { font: 700 1.5rem var(--font-heading) }
.scores { color: var(--orange) }

@media (hover: hover) {
  .slot:hover .ghost-card { opacity: 1 }
  .slot:hover { color: var(--paper) }
}

/* On a phone the two ends become buttons below the tape, which then has the whole width. */
@media (width < 46rem) {
  .board { --card-width: 4.6rem; --card-height: 7.5rem; --card-gap: 2px; --card-radius: 0.3rem; padding: 0.6rem 0.4rem }
  .caption { gap: 0.4rem; font-size: 0.72rem }
  .points { font-size: 1rem }

  .line {
    display: grid;
    grid-template: calc(var(--card-height) + 4.4rem) auto / 1fr 1fr;
    gap: 0 0.5rem;
    height: auto;
    margin: 0 -0.4rem;
    padding: 0 0.4rem;
    background-position: center 4.25rem;
  }

  .line > :global(:not(button)) { grid-area: 1 / 1 / 2 / 3; justify-self: center; max-width: 100% }
  .slot { grid-row: 2; width: 100%; height: 2.8rem; margin-bottom: 0.5rem }
  .ghost-card { display: none }
  .offer { grid-auto-flow: column; align-items: center; gap: 0.5rem }
  .gain { font-size: 1.15rem }
}
