.desk { display: grid; grid-template-columns: 18rem minmax(0, 1fr) auto; align-items: center; gap: 2rem; min-height: 14.5rem; padding: 0 1rem }
.recorder { rotate: -2deg }
.middle { width: 100% }
.middle p { margin: 0.7rem 0 0; color: var(--faint); font-size: 0.88rem; text-align: center }

#target { color: var(--paper); font-size: 1rem }
#target b { color: var(--orange); font: 700 1.2rem var(--font-heading) }
#progress { margin-top: 0 }

#sealed {
  display: flex;
  flex-wrap: wrap;
  justify-content: center;
  gap: 0.3rem;
  max-height: 4.7rem;
  margin: 0.35rem 0;
  padding: 0;
  overflow-y: auto;
  border-radius: 0.4rem;
  font-size: 0.88rem;
  list-style: none;
}

#sealed li { display: flex; align-items: center; gap: 0.35rem; margin: 0; padding: 0.15rem 0.6rem; border-radius: 0.8rem; background: var(--panel); overflow-wrap: anywhere }
#sealed b { color: var(--orange) }
#sealed :global(svg) { flex: none; width: 0.8rem; color: var(--faint) }

.ready { display: grid; justify-items: center; align-content: center; min-height: 9.5rem }
.ready h2 { margin: 0 0 0.8rem; font-size: 1.5rem }
.ready button { height: 3.2rem; padding: 0 2rem; font-size: 1.15rem }

@media (width < 64rem) {
  .desk { grid-template-columns: 100%; justify-items: center; gap: 0.6rem; padding: 0 0.3rem }
  .recorder { display: none }
}
