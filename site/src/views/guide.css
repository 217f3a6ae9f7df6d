/* The second column is never narrower than the settings. */
.guide {
  display: grid;
  grid-template: "bar settings" auto "scene lead" minmax(min-content, 1fr) "ahead ahead" auto / minmax(0, 3fr) minmax(18.25rem, 2fr);
  gap: .5rem 2rem;
  min-height: 100dvh;
  padding: .75rem clamp(1rem, 3vw, 2.5rem);
  background: radial-gradient(90% 80% at 32% 45%, #2a2149, var(--night) 75%);
}

header { grid-area: bar; display: flex; align-items: center; gap: 1rem }
header div { flex: 1; display: flex; flex-wrap: wrap; gap: 0 1rem; font-size: .9rem }
.time-left { color: var(--muted-foreground) }
.sparing { color: var(--sore) }

/* The picture takes the room that's left, and never pushes the controls off the screen. */
.scene { grid-area: scene; contain: size; min-height: 13rem }
.bead { fill: #4b4270; transition: fill .8s }
.bead.lit { fill: var(--lamp) }

.lead { grid-area: lead; align-self: center; display: grid; gap: 1.25rem; max-width: 32rem }
.lead p { margin: 0 }

/* These have room for their longest words, so that the buttons stay put. */
.instruction { display: grid; align-content: end; gap: .5rem; min-height: 13.5rem }
.count { display: flex; align-items: center; justify-content: space-between; min-height: 4rem; border-block: 1px solid var(--border) }

h1 { font-size: clamp(1.75rem, 3.6vw, 3.25rem); line-height: 1.05 }
.movement { color: var(--lamp); font-size: 1.15rem }
.cue { font-size: 1.25rem; color: var(--muted-foreground) }
.instead { color: var(--stand-in) }
.no-way { color: var(--sore) }
.count strong { font: italic 500 1.7rem var(--font-heading) }
.count span { font-size: 1.25rem; font-variant-numeric: tabular-nums }

/* The second row has the longest words, so no button moves when the main one's change. */
.controls { display: grid; grid-template-columns: auto auto; gap: .5rem }
.controls button { min-height: 3.25rem; padding-inline: .25rem; white-space: normal }
.stay { display: grid }
.stay :disabled { pointer-events: none }

.ahead { grid-area: ahead }
.settings { grid-area: settings; max-width: 32rem }

@media (max-width: 48rem) and (orientation: portrait) {
  .guide { grid-template: "bar" auto "scene" 1fr "lead" auto "ahead" auto "settings" auto / minmax(0, 1fr) }
  .scene { min-height: 36dvh }
}

/* On a short screen, the second row of buttons would push the route off it. */
@media (max-width: 48rem), (max-height: 41rem) {
  .lead { gap: .5rem }
  .count { min-height: 3rem }
  .controls button { min-height: 2.75rem }
}

@media (max-width: 48rem), (max-height: 36rem) {
  .lead { max-width: none }
  .instruction { gap: .15rem; min-height: 7.5rem }
  .movement, .cue, .count span { font-size: 1rem }
  .count { font-size: .85rem }
  .count strong { font-size: 1.35rem }
}
