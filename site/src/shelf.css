ul { margin: 0; padding: 0; list-style: none }
li { margin: 0; padding: 4px 0 }

.find { margin-bottom: 0.5rem }
.find input { width: 100%; background: var(--well); font: 700 1rem var(--typed) }
#found { margin: 0.5rem 0 0; color: var(--faint); font-size: 0.9rem }

.spine {
  display: grid;
  grid-template-columns: 4rem minmax(0, 1fr) 3.8rem;
  align-items: stretch;
  gap: 0;
  width: 100%;
  min-height: 64px;
  padding: 0;
  overflow: hidden;
  border-radius: 0.3rem;
  background: var(--paper);
  color: var(--ink);
  cursor: pointer;
  transition: translate 0.15s;
}

.spine:hover { translate: -0.3rem }
.spine[aria-current="true"] { box-shadow: 0 0 0 2px var(--orange) }
svg { width: 100%; height: 100%; padding: 0.5rem; background: var(--well) }

.words { display: grid; align-content: center; padding: 0.25rem 0.7rem; font-family: var(--typed); text-align: start }
.words b { overflow: hidden; color: #24408e; text-overflow: ellipsis; white-space: nowrap }
.words small { color: inherit; line-height: 1.15 }
.words .from-friends { color: #b5391f; font: 700 0.72rem / 1.3 var(--font-sans) }

.standing { display: grid; align-content: center; border-left: 1px dashed #0005; font-size: 0.72rem; line-height: 1.15; text-align: center }
.standing b { font: 700 1.2rem var(--font-heading) }

/* A daily deal's name and its take may need three lines. */
@media (width < 26rem) {
  .words small { font-size: 0.72rem }
}
