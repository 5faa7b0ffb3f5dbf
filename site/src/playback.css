.stage { perspective: 150rem }
.ribbon { padding-bottom: 1rem }

/* Turning the line about its middle is what puts the last card first. */
.away { animation: turn-away 0.6s ease-in forwards }
.arriving { animation: arrive 0.6s ease-out }

.player { display: grid; grid-template-columns: minmax(0, 28rem) minmax(0, 22rem); align-items: center; justify-content: center; gap: 1.5rem 3rem; padding: 1.5rem 1rem }
.display p { margin: 0; color: var(--faint) }
.display h2 { margin: 0.3rem 0; font: 700 2rem / 1.1 var(--typed) }
.display button { margin-top: 1.5rem }

@keyframes turn-away { to { rotate: y 90deg } }
@keyframes arrive { from { rotate: y -90deg } }

@media (width < 46rem) {
  .player { grid-template-columns: minmax(0, 20rem); padding-top: 0.75rem; text-align: center }
}

/* On a short screen the button comes right below the cards, so that both are in sight. */
@media (height < 40rem) {
  .player { align-items: start; padding-top: 0 }
  .display { display: grid; justify-items: start }
  .display button { order: -1; margin: 0 0 1rem }
}

@media (height < 40rem) and (width < 46rem) {
  .display { order: -1; justify-items: center }
}
