.help { width: min(38rem, 100vw - 1.5rem); max-width: none }
.anatomy { --card-height: 10.75rem; display: grid; grid-template-columns: 7rem 1fr; align-items: start; gap: 1.25rem }
.anatomy div { display: grid; align-content: space-between; gap: 0.5rem }
p { margin: 0 }
b { color: var(--orange) }
ol { display: grid; gap: 0.5rem; margin: 1.25rem 0; padding-left: 1.25rem }
.friends { display: grid; gap: 0.5rem; margin: 0 0 1.25rem; padding-left: 1.25rem }
.finding { margin-bottom: 1.25rem }
li { margin: 0 }
h3 { margin: 0 0 0.25rem }

.moods { display: grid; grid-template-columns: repeat(auto-fit, minmax(9rem, 1fr)); gap: 0.2rem; margin: 0; padding: 0; font-weight: 700; list-style: none }
.moods li { display: flex; align-items: center; gap: 0.4rem }
.help :global(kbd kbd) { min-width: 1.8rem; background: var(--paper); color: var(--ink); font-size: 0.9rem; font-weight: 700 }

@media (width < 23rem) {
  .anatomy { --card-height: 9.5rem; grid-template-columns: 5.75rem 1fr; gap: 0.6rem }
}
