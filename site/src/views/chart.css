.chart { padding: 0 1.25rem 0.6rem 5.5rem; font-size: 0.78rem; color: var(--muted-foreground) }
#plot { position: relative; height: 10.5rem; cursor: ew-resize; touch-action: pan-y; user-select: none }

svg { display: block; width: 100%; height: 100% }
svg * { vector-effect: non-scaling-stroke }
.grid { stroke: var(--border) }
polygon { fill: var(--rust); opacity: 0.13 }
polyline { fill: none; stroke: var(--rust); stroke-width: 2.5; stroke-linejoin: round }

.level { position: absolute; right: calc(100% + 0.85rem); translate: 0 -50%; white-space: nowrap }
.spot { position: absolute; translate: -50% -50% }
.spot.pose-number { translate: -50% 12% }
.crest { width: 0.6rem; height: 0.6rem; rotate: 45deg; background: var(--tip); outline: 2px solid var(--card) }

.ball {
  width: 1.1rem;
  height: 1.1rem;
  translate: -50% -90%;
  border: 1.5px solid #16222b;
  border-radius: 50%;
  background: repeating-conic-gradient(#16222b 0 25%, #fff 0 50%);
}

.turn { display: grid; grid-template-columns: 1fr 2fr 2fr 2fr 1fr; padding-top: 0.3rem; text-align: center; line-height: 1.1 }
.turn :first-child { text-align: left }
.turn :last-child { text-align: right }

.key { display: flex; align-items: center; gap: 0.4rem; margin-right: 0.5rem; font-size: 0.85rem }
.key .pose-number { width: 0.75rem; height: 0.75rem }
