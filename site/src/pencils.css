.pencils { display: grid; gap: 0.9rem; width: 11rem }
.box { display: grid; gap: 0.3rem; rotate: -5deg }
.box div { transition: opacity 0.4s, filter 0.4s }
.box div:nth-child(2) { translate: 0.5rem }
.spent { opacity: 0.15; filter: grayscale(1) }
.control { display: grid; gap: 0.4rem }
small { min-height: 2.6em; color: var(--faint); line-height: 1.3; text-align: center }

@media (width < 64rem) {
  .pencils { grid-template-columns: 5.5rem 1fr; align-items: center; width: min(100%, 26rem) }
  .box { gap: 0.2rem }
  .control { grid-template-columns: auto 1fr; align-items: center; gap: 0.7rem }
  small { min-height: 0; text-align: start }
}
