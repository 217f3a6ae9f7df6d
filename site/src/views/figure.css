.figure { fill: none; stroke-linecap: round; stroke-linejoin: round; stroke: currentColor }
.far { stroke: color-mix(in oklab, currentColor 58%, var(--dusk)) }
.trunk { stroke: color-mix(in oklab, currentColor 88%, var(--dusk)) }
.thumbnail { display: block; width: var(--thumbnail, 100%); aspect-ratio: 1; flex: none }
