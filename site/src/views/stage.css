.stage { display: block; width: 100%; height: 100%; color: var(--foreground) }
.mat { fill: #3f6f70; stroke: #3f6f70; stroke-width: 6; stroke-linejoin: round }
.mat.edge { fill: #27484e; stroke: #27484e }
.shadow { fill: none; stroke: #10202b; stroke-width: 7; stroke-linecap: round; stroke-linejoin: round; opacity: .25 }
.sore { fill: #f0625a; stroke: #f0625a; stroke-opacity: .35; stroke-width: 5 }
