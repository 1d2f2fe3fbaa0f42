.lines { display: grid; grid-template-columns: minmax(0, 1fr); gap: .75rem; outline: 0 }
.two-lines { display: grid; font-variant-numeric: tabular-nums }
.two-lines small:not(.danger) { color: var(--muted-foreground); font-weight: 400 }
.name { display: block; font-weight: 600; text-align: left; white-space: normal; overflow-wrap: anywhere }
.name:hover { color: var(--primary-text) }
.name :global(svg) { display: inline; width: .8em; height: .8em; margin-left: .45em; color: var(--muted-foreground); vertical-align: baseline }
header { display: flex; flex-wrap: wrap; align-items: center; justify-content: space-between; gap: .5rem 1rem }
header p { font-size: .82rem }
footer { display: flex; flex-wrap: wrap; align-items: center; gap: .5rem }
footer p { margin-left: auto }
.table-total { margin-left: .75rem; font-size: 1.15rem; font-variant-numeric: tabular-nums }

.no-lines { display: grid; justify-items: center; gap: .9rem; max-width: 30rem; margin: 3.5rem auto; text-align: center }
.no-lines > :global(svg) { width: 2.5rem; height: 2.5rem; color: var(--primary-text) }
.no-lines h2 { font: 600 1.6rem var(--font-figure) }
