.wish, .answer { display: flex; align-items: center; gap: 0.5rem 0.75rem; padding: 0 1rem 0.75rem }
.wish input { flex: 1; min-width: 0 }
.wish b { width: 5.5rem; text-align: right; font-variant-numeric: tabular-nums }

.answer { flex-wrap: wrap; justify-content: end; min-height: 3.5rem; outline: none }
.answer p { flex: 1 1 18rem; margin: 0 }
