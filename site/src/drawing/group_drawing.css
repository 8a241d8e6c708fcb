.drawing { display: block; width: 100%; height: min(26rem, 80vw); font-family: var(--font-sans); user-select: none }
.drawing.small { height: 11rem }

.clay { fill: #d3ab7c; stroke: #7d5833; stroke-width: 2; stroke-linejoin: round }
.clay.tone-1 { fill: #cb9f6e }
.clay.tone-2 { fill: #dab78b }
.clay.current, a:hover > .clay { fill: #efd5ac }
.writing { fill: #5c3b1c; opacity: 0.38 }

.seam, .thread { fill: none; stroke: var(--gold); stroke-width: 6; stroke-linejoin: round }
.thread { stroke-width: 3 }
.trial { stroke: var(--lapis); stroke-dasharray: 9 6 }

text { text-anchor: middle; dominant-baseline: central; fill: #2d2114; font-weight: 600 }
.number-tag rect { fill: #fffaf0 }
.edge-tag, .number-tag { pointer-events: none }
.edge-tag circle { fill: #fffaf0; stroke: #7d5833; stroke-width: 1.5 }
.edge-tag.joined circle { fill: var(--gold) }
.edge-tag.marked circle { fill: var(--lapis); stroke: #fff }
.edge-tag.marked text { fill: #fff }
