/* A slider has a line to itself, so that it's long enough to set to a tenth of a degree. */
.settings { display: grid; grid-template-columns: auto minmax(0, 1fr); grid-auto-flow: dense; gap: 0.2rem 0.75rem; padding: 0 1rem 0.75rem }
.settings input { grid-column: 1 / -1; margin-bottom: 0.3rem }
.settings b { text-align: right; font-variant-numeric: tabular-nums }

p { margin: 0 1rem 0.75rem; color: var(--tip); font-weight: 600 }
