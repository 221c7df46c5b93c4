.poses { --background: var(--card) }
.poses > :global(div) { margin: 0 1rem 0.75rem }
.pose { display: flex; justify-content: start; align-items: center; gap: 0.6rem; width: 100%; padding: 0.15rem 0.5rem; border-radius: var(--radius); cursor: pointer }
.pose[aria-pressed="true"] { background: color-mix(in srgb, var(--rest) 13%, transparent) }

.poses > p { margin: 0 1rem 0.9rem; font-size: 0.8rem }

.lines { display: grid; text-align: left; white-space: normal; font-variant-numeric: tabular-nums }
.lines small { color: var(--muted-foreground) }

@media (max-width: 32rem) {
  .poses > :global(div) { margin-inline: 0.4rem }
  .lines { font-size: 0.8rem }
  .pose { flex-wrap: wrap; gap: 0.2rem; --thumbnail: 2.6rem }
}
