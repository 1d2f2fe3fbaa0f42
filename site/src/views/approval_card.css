.approval { display: grid; grid-template-columns: 1fr 1fr; gap: .7rem 1rem }
.approval.needed { border-color: var(--warning-mark); background: var(--warning-soft) }
h2 { grid-column: 1 / -1; display: flex; align-items: center; gap: .5rem; color: var(--success) }
.needed h2, .over strong, .over label { color: var(--warning) }
.measure { display: grid; align-content: start; font-variant-numeric: tabular-nums; overflow-wrap: anywhere }
strong { font-size: 1.1rem }
small { color: var(--muted-foreground) }
label { display: flex; align-items: center; gap: .35rem; margin-top: .4rem; font-size: .82rem; font-weight: 400; white-space: nowrap }
.over label { font-weight: 600 }
input { width: 3.4rem; min-height: 1.75rem; height: auto; padding: .1rem .4rem; text-align: right }
