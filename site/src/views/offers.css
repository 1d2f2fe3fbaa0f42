.offers { display: grid; grid-template-columns: minmax(0, 1fr); gap: .75rem }
header { display: flex; align-items: center; justify-content: space-between; gap: 1rem }
.read :global(svg) { margin-right: .35em }
.sent-offer { width: 36rem }
.sent-text { max-height: 55vh; overflow: auto; margin-block: 1rem; padding: .8rem .9rem; border: 1px solid var(--border); border-radius: 6px; background: var(--muted); font-size: .82rem; line-height: 1.55; white-space: pre-wrap; overflow-wrap: anywhere }
