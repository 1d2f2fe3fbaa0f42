.outbox { display: grid; grid-template-columns: minmax(0, 1fr); gap: .6rem; padding-top: .6rem }
.caution { text-align: center }
.letter { max-height: 24rem; overflow: auto; margin: 0; padding: .8rem .9rem; border: 1px solid var(--border); border-radius: 6px; background: var(--muted); font-size: .82rem; line-height: 1.55; white-space: pre-wrap; overflow-wrap: anywhere }
.cells { white-space: pre; tab-size: 8rem }
