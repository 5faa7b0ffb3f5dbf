ul { display: grid; grid-template-columns: repeat(4, 1fr); gap: 0.6rem; margin: 0; padding: 0; list-style: none }
li { display: flex; align-items: center; gap: 0.8rem; margin: 0; padding: 0.6rem 0.9rem; border-radius: 0.7rem; background: var(--panel) }
li div { display: grid; flex: 1; grid-template-columns: auto 1fr; align-items: baseline; gap: 0 0.5rem }
svg { flex: none; width: 2.6rem }
b { font: 700 1.05rem var(--font-heading) }
.rule { grid-area: 2 / 1 / 3 / 3; color: var(--faint); font-size: 0.82rem; line-height: 1.25 }
.ladder { color: var(--orange); font-size: 0.85rem; font-weight: 700; text-align: end; white-space: nowrap }
p { margin: 0.5rem 0 0; color: var(--faint); font-size: 0.82rem; text-align: center }

@media (width < 76rem) {
  ul { grid-template-columns: 1fr 1fr }
}

@media (width < 46rem) {
  ul { gap: 0.4rem }
  li { gap: 0.5rem; padding: 0.5rem }
  li div { grid-template-columns: 100% }
  svg { width: 1.9rem }
  .rule { grid-area: auto; font-size: 0.75rem }
  .ladder { font-size: 0.78rem; text-align: start }
}
