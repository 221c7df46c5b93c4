#board { display: block; width: 100%; background: #17364d; touch-action: none; user-select: none; outline: none }

.fine { stroke: #fff; stroke-width: 4; opacity: 0.06 }
.bold { fill: none; stroke: #fff; stroke-width: 6; opacity: 0.13 }
.paper { fill: url(#squares); stroke: #ffffff26; stroke-width: 5 }
.rule { fill: none; stroke: #9cc3dc; stroke-width: 6 }
.earth { fill: #0b1e2c; opacity: 0.55 }
text { fill: #b4d2e5; font-size: 62px }

.steel { fill: #b4552a; fill-rule: evenodd; stroke: #ffd9bd; stroke-width: 8; stroke-linejoin: round }
.hole { fill: transparent }
.weight { stroke: #e9eef2; stroke-width: 8 }
.lead { fill: #8996a3 }
.tungsten { fill: #39414b }
.knot { fill: #fff; stroke: #17364d; stroke-width: 9 }
.bud { stroke: #fff; stroke-width: 10; cursor: copy }

.part { cursor: grab; outline: none }
.part:is(:hover, :focus-visible) > * { stroke: var(--gold); stroke-width: 14 }
.part[aria-pressed="true"] > * { stroke: var(--gold); stroke-width: 18 }
.part[aria-pressed="true"] > .knot { fill: var(--gold) }

.suggested { fill: #ffd16677; stroke: var(--gold); stroke-width: 12; stroke-dasharray: 36 24 }
.refused { fill: none; stroke: #ff8b9b; stroke-width: 12; stroke-dasharray: 36 24 }

@media (max-width: 32rem) {
  text { font-size: 90px }
  .knot { transform-box: fill-box; transform-origin: center; scale: 1.5 }
}
