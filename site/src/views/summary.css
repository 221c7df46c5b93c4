.summary { padding: 0.8rem 1rem }
.good { --tone: var(--rest) }
.fair { --tone: light-dark(#8a5a00, #f0c060) }
.poor { --tone: var(--tip) }

p { display: grid; margin: 0 }
#site { margin-top: 0.3rem }
strong { color: var(--tone); font: 600 1.45rem/1.25 var(--font-heading) }

dl { display: grid; grid-template-columns: repeat(auto-fit, minmax(7.25rem, 1fr)); gap: 0.5rem; margin: 0.6rem 0 0; padding-top: 0.6rem; border-top: 1px solid var(--border) }
dt { color: var(--muted-foreground); font-size: 0.8rem; font-weight: 400 }
dd { margin: 0; font-size: 1.1rem; font-weight: 600; font-variant-numeric: tabular-nums }
