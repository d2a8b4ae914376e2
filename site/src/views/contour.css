.contour { width: 100%; height: 100%; fill: none; stroke: var(--melody) }
.harmony { stroke: var(--harmony) }
.bass { stroke: var(--bass) }
polyline { stroke-width: 1.5; stroke-linejoin: round; vector-effect: non-scaling-stroke }
