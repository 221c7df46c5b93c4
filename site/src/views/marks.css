.center-mark circle { fill: #fff; stroke: #16222b; stroke-width: 9 }
.center-mark path { fill: #16222b }

.thumbnail { width: var(--thumbnail, 3.5rem); flex: none; overflow: visible }
.thumbnail path { fill: var(--rust); fill-rule: evenodd }
.thumbnail line { stroke: var(--muted-foreground); vector-effect: non-scaling-stroke; opacity: 0.5 }
