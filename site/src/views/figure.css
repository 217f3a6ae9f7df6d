.figure { fill: none; stroke-linecap: round; stroke-linejoin: round; stroke: currentColor }
.far { stroke: var(--far, color-mix(in oklab, currentColor 58%, var(--dusk))) }
.trunk { stroke: color-mix(in oklab, currentColor 88%, var(--dusk)) }
.thumbnail { display: block; width: var(--thumbnail, 100%); aspect-ratio: 1; flex: none }

/* Her top and her hair have colors of their own, so that a limb in front of them stands out. */
.trunk path:first-child { stroke: var(--top, #e39a5c) }
.trunk path:nth-last-child(2) { stroke: var(--top, #b9795a) }
