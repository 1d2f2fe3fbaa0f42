select { width: auto; min-width: 5rem }
.unit-price { display: flex; align-items: center; justify-content: end; gap: .25rem }
.price { min-width: 5.75rem; max-width: 8.5rem; text-align: right; font-weight: 600; font-variant-numeric: tabular-nums }
.locked .price { border-color: transparent; background: var(--secondary) }
.lock { flex: none; color: var(--muted-foreground) }
.lock[aria-pressed=true] { background: var(--foreground); color: var(--card) }
.steps { display: flex; align-items: center; gap: .6rem }
