/* Where the page has one column, it opens with the park. */
@media (max-width: 60rem) {
  .park { order: -1 }
}

.stage { position: relative }
#park { display: block; width: 100%; cursor: grab; touch-action: pan-y; user-select: none }
#park.held { cursor: grabbing }

.plate { fill: url(#patina); fill-rule: evenodd; stroke: #5d2610; stroke-width: 12; stroke-linejoin: round }
.shadow { fill: #000; opacity: 0.18 }
.plumb { stroke: #fff; stroke-width: 14; stroke-dasharray: 45 45; opacity: 0.85 }
.contact { fill: #ffe2a0 }

.stage p { position: absolute; top: 0.6rem; margin: 0; pointer-events: none; color: light-dark(#1d3844, #e6edf3) }
#lean-now { left: 1rem; font-weight: 600; font-variant-numeric: tabular-nums }
.invitation { right: 1rem; font-size: 0.85rem }
