svg { display: block; overflow: visible; width: var(--bouquet-width, 11rem) }
.stem { fill: none; stroke: var(--leaf); stroke-width: 1.3 }
.leaf { fill: var(--leaf) }
.vase { fill: light-dark(#54708a, #7e9bb5) }
.petal { fill: currentColor; stroke: var(--blush); stroke-width: 0.8 }
.bloom circle { fill: #ffe08a }
.tint-0 { color: #c9436f }
.tint-1 { color: #f0917f }
.tint-2 { color: #e986a9 }
.tint-3 { color: #a877c0 }
