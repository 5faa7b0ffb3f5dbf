.result { display: grid; grid-template-columns: minmax(0, 1fr) 21rem; align-items: center; gap: 1.25rem 2.5rem; padding: 0.75rem 0 }
.result:has(:global(.standings)) { align-items: start }

/* The sleeve lies in a clear plastic case. */
.case {
  padding: 0.6rem;
  border-radius: 0.7rem;
  background: linear-gradient(120deg, #fff3, #fff1 40%, #fff3 42%, #fff1 60%);
  box-shadow: inset 0 0 0 1px #fff4, 0 1rem 2rem #0008;
  animation: slide-in 0.6s ease-out;
}

.case :global(svg) { display: block; width: 100%; border-radius: 0.2rem }

.notes { display: grid; grid-template-columns: 100%; gap: 0.9rem }
.notes [tabindex] { outline: none }
h2 { margin: 0 0 0.3rem; font-size: 1.8rem }
p { margin: 0 }
.whose { color: var(--faint); font: 700 0.9rem var(--typed); overflow-wrap: anywhere }
input { background: var(--well); font: 700 1rem var(--typed) }
.segmented { display: flex; width: 100%; background: var(--well) }
.segmented button { flex: 1; background: none; color: var(--faint) }
.segmented button[aria-pressed="true"] { background: var(--paper); color: var(--ink) }

.actions { display: grid; grid-template-columns: 1fr 1fr; gap: 0.5rem; margin-top: 0.5rem }
.actions button { padding-inline: 0.4rem }
.actions .primary { grid-column: 1 / 3; height: 2.75rem; font-size: 1rem }

@keyframes slide-in { from { opacity: 0; translate: 0 2rem; rotate: -2deg } }

@media (width < 60rem) {
  .result { grid-template-columns: 100%; padding-top: 0 }
  .case { padding: 0.3rem }
}
