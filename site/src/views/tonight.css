.tonight { display: grid; grid-template-columns: 23.5rem minmax(0, 1fr); align-items: start; gap: 2.5rem }
.questions, .plan { display: grid; gap: 1.25rem }

fieldset { display: grid; gap: .4rem; min-width: 0; margin: 0; padding: 0; border: 0 }
legend { margin-bottom: .6rem; padding: 0; font: 500 1.3rem var(--font-heading) }
fieldset > small { font-size: .8rem }

.how-long { gap: .6rem }
.how-long span { font: 500 1.3rem var(--font-heading) }

.sequence {
  display: flex;
  align-items: center;
  gap: .8rem;
  width: auto;
  padding: .5rem .9rem;
  border: 1px solid transparent;
  border-radius: .9rem;
  background: var(--card);
  cursor: pointer;
}

.sequence:hover { background: var(--dusk) }
.sequence:has(:checked) { border-color: var(--lamp); background: var(--dusk) }
.sequence span { display: grid }
.sequence small { font-size: .8rem; color: var(--muted-foreground) }

.overview {
  display: grid;
  grid-template-columns: repeat(2, minmax(0, 1fr));
  align-items: center;
  padding: .5rem 2rem .75rem;
  border-radius: 1.5rem;
  background: linear-gradient(120deg, #33284f, #221e39);
}

.overview h2 { font-size: clamp(1.9rem, 3.4vw, 2.75rem); line-height: 1.1 }
.totals { display: grid; margin: .75rem 0 1.25rem; color: var(--muted-foreground) }
.begin { min-width: 11rem; min-height: 3.25rem; font-size: 1.1rem }

.changes { display: grid; gap: .3rem; margin: 0; padding: 0; list-style: none; font-size: .9rem }
.changes:empty { position: absolute }
.changes li { margin: 0 }
.changes b { color: var(--stand-in) }
.no-way { color: var(--sore) }

@media (max-width: 56rem) {
  .tonight { grid-template-columns: minmax(0, 1fr); gap: 1.5rem }
  .plan { display: contents }
  .overview { order: -1; padding: 0 .5rem .6rem 1.1rem }
  .overview h2 { font-size: 1.6rem }
  .totals { margin-bottom: 0; font-size: .9rem }
  .sequences { display: flex; flex-flow: row wrap }
  .sequence { flex-grow: 1; gap: .35rem; padding-inline: .5rem; font-size: .82rem }
  .sequence small { display: none }
  .begin { position: fixed; z-index: 1; inset: auto 1rem 1rem; box-shadow: 0 0 1.5rem 1rem var(--night) }
}
