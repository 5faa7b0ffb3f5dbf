/* Thirty friends scroll in here, so that the buttons stay near the sleeve. */
.standings { max-height: 16.4rem; margin: 0; padding: 0; scroll-padding-top: 2.5rem; border: 0; border-radius: 0.5rem; background: var(--well) }
.standings :global(:is(th, td)) { height: auto; padding: 0.4rem 0.7rem; border-color: var(--panel); background: var(--well); box-shadow: none }
.standings :global(th) { color: var(--faint); font-size: 0.75rem }
.standings :global(:is(th, td):first-child) { width: 3.4rem; text-align: center }
.standings :global(td:nth-child(2)) { width: 100%; min-width: 0; overflow-wrap: anywhere }
.standings :global(tr:has([aria-current="true"]) td) { background: var(--panel) }
.standings :global(tr:has(button):hover td) { background: #f7eedb1f }

button { color: var(--paper); font: inherit; text-align: start; cursor: pointer }
button bdi { text-decoration: underline; text-decoration-color: var(--orange); text-underline-offset: 0.2em }
button[aria-current="true"] bdi { font-weight: 700; text-decoration: none }
small { color: var(--faint); white-space: nowrap }
b { color: var(--orange); font: 700 1.05rem var(--font-heading) }
