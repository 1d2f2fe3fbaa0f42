.room { --mark: var(--chart-1); display: grid; grid-template-columns: auto auto; gap: .35rem .75rem; min-width: 8.5rem; padding-top: .45rem }
.room.locked { --mark: var(--input) }
.bar { grid-column: 1 / -1; height: 6px; border-radius: 3px; background: var(--accent) }
.given { position: relative; height: 100%; margin-left: auto; border-radius: 3px; background: var(--mark) }
.given::before { content: ""; position: absolute; inset: -3px auto auto -1px; width: 3px; height: 12px; border-radius: 1px; background: var(--mark) }
small { color: var(--muted-foreground); font-variant-numeric: tabular-nums }
.floor { text-align: left }
.list-price { text-align: right }
/* A long note wraps, and doesn't widen the column. */
.sent { grid-column: 1 / -1; contain: inline-size; margin-top: -.3rem; color: var(--primary-text); text-align: right; white-space: normal }
.sent.lifted { color: var(--warning) }
.at-floor .floor { color: var(--foreground); font-weight: 700 }

@media (prefers-reduced-motion: no-preference) {
  .given { transition: width .12s }
}
