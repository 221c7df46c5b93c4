/* The readings have a fixed width, so that a slider doesn't move under the pointer. */
.settings { display: grid; grid-template-columns: auto minmax(0, 1fr) 11.5rem; align-items: center; gap: 0.6rem 0.75rem; padding: 0 1rem 1rem }
.settings b { text-align: right; font-variant-numeric: tabular-nums }

p { margin: 0 1rem 0.75rem; color: var(--tip); font-weight: 600 }

@media (max-width: 32rem) {
  .settings { grid-template-columns: auto minmax(0, 1fr); grid-auto-flow: dense; row-gap: 0.3rem }
  .settings input { grid-column: 1 / -1 }
}
