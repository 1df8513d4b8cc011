.chart { display: block; width: 100% }
.grid { stroke: var(--rule) }
polyline { fill: none; stroke: var(--pencil); stroke-width: 2.5; stroke-linejoin: round; stroke-linecap: round }
text { fill: var(--faded-ink); font-size: 12px }
.copies { text-anchor: end }
