.well {
  --card-width: 6rem;
  --card-height: 9.75rem;
  --card-gap: 0.35rem;
  --edge: 1rem;
  display: grid;
  grid-template-columns: 100%;
  padding: 0.8rem var(--edge);
  border-radius: 1rem;
  background: var(--well);
  box-shadow: inset 0 0.2rem 1rem #000, 0 1px #fff2;
}

.caption { display: flex; align-items: center; gap: 0.6rem; margin: 0; color: var(--faint); font-size: 0.85rem }
.caption span { display: flex; align-items: center; gap: 0.35rem }

.letter {
  display: grid;
  flex: none;
  place-items: center;
  width: 1.6rem;
  height: 1.6rem;
  border-radius: 0.25rem;
  background: var(--paper);
  color: var(--ink);
  font: 800 1.05rem var(--font-heading);
}

.points { margin-left: auto; color: var(--orange); font: 700 1.25rem var(--font-heading); white-space: nowrap }

/* The brown band behind a line of cards is the tape itself. */
.well :global(.ribbon) {
  margin: 0 calc(-1 * var(--edge));
  padding-inline: var(--edge);
  background: linear-gradient(#2c1a12, #63391f 35%, #4a2917 60%, #2c1a12) no-repeat;
  background-position: 0 calc(var(--card-height) / 2 + 0.5rem);
  background-size: 100% 3.4rem;
}

@media (width < 46rem) {
  .well { --card-width: 4rem; --card-height: 7.5rem; --card-gap: 2px; --card-radius: 0.3rem; --edge: 0.4rem }
  .caption { gap: 0.4rem; font-size: 0.72rem }
  .points { font-size: 1rem }
}
