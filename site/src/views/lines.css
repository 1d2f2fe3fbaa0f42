.lines { display: grid; grid-template-columns: minmax(0, 1fr); gap: .75rem }
.two-lines { display: grid; font-variant-numeric: tabular-nums }
.two-lines small:not(.danger) { color: var(--muted-foreground); font-weight: 400 }
.name { overflow-wrap: anywhere }
header { display: flex; flex-wrap: wrap; align-items: center; justify-content: space-between; gap: .5rem 1rem }
header p { font-size: .82rem }
footer { display: flex; align-items: center; gap: .75rem; justify-content: end }
.table-total { font-size: 1.15rem; font-variant-numeric: tabular-nums }
