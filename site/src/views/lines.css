.lines { display: grid; grid-template-columns: minmax(0, 1fr); gap: .75rem; outline: 0 }
.two-lines { display: grid; font-variant-numeric: tabular-nums }
.two-lines small:not(.danger) { color: var(--muted-foreground); font-weight: 400 }
.cost { min-width: 8.5rem }
.amount { justify-self: end; width: max-content; min-width: 5.25rem }
.name { display: block; font-weight: 600; text-align: left; white-space: normal; overflow-wrap: anywhere }
.name:hover { color: var(--primary-text) }
.name :global(svg) { display: inline; width: .8em; height: .8em; margin-left: .45em; color: var(--muted-foreground); vertical-align: baseline }
header { display: flex; flex-wrap: wrap; align-items: center; justify-content: space-between; gap: .5rem 1rem }
header p { font-size: .82rem }
header .out-of-turn { color: var(--primary-text) }
footer { display: flex; flex-wrap: wrap; align-items: center; gap: .5rem }
footer p { margin-left: auto }
.table-total { margin-left: .75rem; font-size: 1.15rem; font-variant-numeric: tabular-nums }

.no-lines { display: grid; justify-items: center; gap: .9rem; max-width: 30rem; margin: 3.5rem auto; text-align: center }
.no-lines > :global(svg) { width: 2.5rem; height: 2.5rem; color: var(--primary-text) }
.no-lines h2 { font: 600 1.6rem var(--font-figure) }
.nothing-to-send { justify-content: end }

@media (width > 48rem) {
  .lines :global(:is(td, th):not(:first-child, :last-child)) { padding-inline: .4rem }
}

/* The table's own cards give each cell a row and a label, which makes a quote very long on a phone. */
@media (width <= 48rem) {
  .lines :global(tbody tr) { display: grid; grid-template: "name name amount" "room room room" "priority quantity price" / auto 1fr auto; align-items: center; gap: .3rem .5rem }
  .lines :global(tbody :is(td, th)) { display: block; align-self: center; width: auto; height: auto; margin: 0; padding: 0 }
  .lines :global(tbody td::before) { display: none }
  .lines :global(tbody tr > :has(.name)) { grid-area: name }
  .lines :global(td:has(.amount)) { grid-area: amount; text-align: right }
  .lines :global(td:has(.room)) { grid-area: room }
  .lines :global(td:has(select)) { grid-area: priority }
  .lines :global(td:has(.quantity)) { grid-area: quantity; text-align: right }
  .lines :global(td:has(.unit-price)) { grid-area: price }
  .quantity::after { content: " ×" }
}
