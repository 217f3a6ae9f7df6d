/* The second column is never narrower than the settings. */
.guide {
  display: grid;
  grid-template: "bar settings" auto "scene lead" minmax(min-content, 1fr) "ahead ahead" auto / minmax(0, 3fr) minmax(18.25rem, 2fr);
  gap: .5rem 2rem;
  min-height: 100dvh;
  padding: .75rem clamp(1rem, 3vw, 2.5rem);
  background: radial-gradient(90% 80% at 32% 45%, #2a2149, var(--night) 75%);
}

header { grid-area: bar; display: flex; align-items: center; gap: 1rem }
header div { flex: 1; display: flex; flex-wrap: wrap; gap: 0 1rem; font-size: .9rem }
.time-left { color: var(--muted-foreground) }
.sparing { color: var(--sore) }

/* The picture takes the room that's left, and never pushes the controls off the screen. */
.scene { grid-area: scene; contain: size; min-height: 13rem }
.bead { fill: #4b4270; transition: fill .8s }
.bead.lit { fill: var(--lamp) }

.lead { grid-area: lead; align-self: center; display: grid; gap: 1.25rem; max-width: 32rem }
.lead p { margin: 0 }

/* These have room for their longest words, so that the buttons stay put. */
.instruction { display: grid; align-content: end; gap: .5rem; min-height: 13.5rem }
.count { display: flex; align-items: center; justify-content: space-between; min-height: 4rem; border-block: 1px solid var(--border) }

h1 { font-size: clamp(1.75rem, 3.6vw, 3.25rem); line-height: 1.05 }
.movement { color: var(--lamp); font-size: 1.15rem }
.cue { font-size: 1.25rem; color: var(--muted-foreground) }
.instead { color: var(--stand-in) }
.no-way { color: var(--sore) }
.count strong { font: italic 500 1.7rem var(--font-heading) }
.count span { font-size: 1.25rem; font-variant-numeric: tabular-nums }

.controls { display: flex; flex-wrap: wrap; gap: .5rem }
.controls button { flex: 1 1 auto; min-height: 3.25rem }
.controls .primary { flex-basis: 8rem }

.ahead { grid-area: ahead }
.settings { grid-area: settings; max-width: 32rem }

@media (max-width: 48rem) and (orientation: portrait) {
  .guide { grid-template: "bar" auto "scene" 1fr "lead" auto "ahead" auto "settings" auto / minmax(0, 1fr) }
  .scene { min-height: 36dvh }
  .controls .primary { flex-basis: 100% }
}

@media (max-width: 48rem), (max-height: 36rem) {
  .lead { gap: .5rem; max-width: none }
  .instruction { gap: .15rem; min-height: 7.5rem }
  .movement, .cue, .count span { font-size: 1rem }
  .count { min-height: 3rem; font-size: .85rem }
  .count strong { font-size: 1.35rem }
  .controls button { min-height: 2.75rem }
}
