.hand {
  --card-height: 10.75rem;
  display: grid;
  grid-auto-columns: minmax(0, 7rem);
  grid-auto-flow: column;
  justify-content: center;
  gap: 0.75rem;
  padding-top: 0.75rem;
}

.held {
  display: block;
  padding: 0;
  border-radius: 0.5rem;
  outline-offset: 7px;
  cursor: pointer;
  transition: translate 0.15s, box-shadow 0.15s;
  animation: draw 0.35s ease-out;
}

.held[aria-pressed="true"] { translate: 0 -0.6rem; box-shadow: 0 0 0 2px var(--night), 0 0 0 5px var(--orange) }

.lifted { opacity: 0.3 }

.carried {
  --card-height: 9.75rem;
  position: fixed;
  z-index: 1;
  width: 6rem;
  translate: -50% -40%;
  rotate: 5deg;
  filter: drop-shadow(0 0.8rem 0.8rem #000a);
  pointer-events: none;
}

@media (hover: hover) {
  .held[aria-pressed="false"]:hover { translate: 0 -0.25rem }
}

@keyframes draw { from { opacity: 0; scale: 0.85 } }

@media (width < 46rem) {
  .hand { --card-height: 8.75rem; gap: 0.45rem }
}
