.strip { display: grid; gap: 0.3rem; min-width: 0 }

.cards, .brackets { display: grid; gap: var(--card-gap); margin: 0; padding: 0; list-style: none }
.cards { grid-auto-flow: column; grid-auto-columns: minmax(0, var(--card-width)) }
.cards li { position: relative; margin: 0 }
.newest { animation: land 0.3s ease-out }

/* The pencil hangs in a lane of its own, between the cards and the lower brackets. */
.below { margin-top: var(--mark-height) }
.marked { border-radius: var(--card-radius, 0.5rem); box-shadow: 0 0 0 2px var(--paper) }

.mark {
  position: absolute;
  inset: 100% 0 auto;
  display: grid;
  place-items: center;
  width: min(70%, 2.2rem);
  min-width: 1rem;
  height: calc(var(--mark-height) + 0.15rem);
  margin-inline: auto;
  border-radius: 0 0 0.35rem 0.35rem;
  background: var(--paper);
  color: var(--ink);
  font-size: 0.85rem;
}

.mark :global(svg) { width: 1em; height: 1em }

.played { justify-content: center }
.played .cards li { border-radius: var(--card-radius, 0.5rem); transition: opacity 0.2s, box-shadow 0.2s }
.waiting { opacity: 0.45 }
.playing { box-shadow: 0 0 0 3px var(--orange), 0 0 1.5rem var(--orange); animation: pop 0.25s ease-out }

.brackets { grid-template-columns: repeat(var(--count), minmax(0, 1fr)); height: 1.9rem }

.brackets li {
  --tint: var(--paper);
  position: relative;
  min-width: 0;
  margin: 0;
  color: var(--tint);
  font-size: 0.85rem;
  line-height: 1.3rem;
  text-align: center;
  white-space: nowrap;
  animation: pop 0.35s ease-out;
}

.brackets li::after {
  content: "";
  position: absolute;
  inset: auto 0.15rem 0;
  height: 0.5rem;
  border: 2px solid;
  border-bottom: 0;
  border-radius: 0.35rem 0.35rem 0 0;
}

.run b { color: var(--orange); font-size: 1.1em }

.below li { padding-top: 0.6rem }
.below li::after { inset: 0 0.15rem auto; border-style: dashed dashed none; scale: 1 -1 }

@keyframes land { from { opacity: 0; translate: 0 2.5rem; rotate: 4deg } }
@keyframes pop { from { opacity: 0; scale: 0.8 } }

@media (width < 46rem) {
  .brackets li { font-size: 0.62rem; letter-spacing: -0.02em }
  .hope .kind { display: none }
  .hope b { font-size: 0.72rem }
}
