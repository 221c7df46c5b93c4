/* Where the page has one column, the export comes last. */
.model { order: 2 }

.choices { display: flex; flex-wrap: wrap; gap: 0.5rem; padding: 0 1rem }
.choices > * { flex: 1 1 auto; width: auto }
p { margin: 0.75rem 1rem 1rem }
