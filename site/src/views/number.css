.panel {
  --good: #86e3bd;
  --caution: #f3c368;
  --short: #ffab98;
  --quiet: #b2cbc4;
  --ground: #11332d;
  display: grid;
  grid-template-columns: minmax(0, 1fr);
  gap: 1rem;
  padding: 1.25rem clamp(1rem, 2.5vw, 2rem);
  border-radius: 14px;
  background: var(--ground);
  color: #fff;
}

.figures { display: flex; flex-wrap: wrap; align-items: center; gap: .75rem clamp(1rem, 3vw, 2.5rem) }
.figure { display: grid; max-width: 100% }
.figure > :first-child { color: var(--quiet); font-size: .85rem; font-weight: 600 }
.figure small { font-weight: 400 }
.entry, .total { font: 600 clamp(1.5rem, 3.4vw, 2.6rem) / 1.25 var(--font-figure); font-variant-numeric: lining-nums tabular-nums }
.total { min-width: 5.5em; border-bottom: 2px solid transparent; overflow-wrap: anywhere }
.entry { display: flex; align-items: baseline; border-bottom: 2px dashed #6d948a }
.entry:hover, .entry:focus-within { border-bottom: 2px solid var(--good) }
.target { width: 6.5em; height: auto; min-height: 0; padding: 0; border: 0; border-radius: 0; outline: 0; background: none; box-shadow: none; color: inherit; caret-color: currentColor; font: inherit }

@supports (field-sizing: content) {
  .target { width: auto; min-width: 4.8em; field-sizing: content }
}

/* There's always room for Land exactly, so that the slider stays under the finger as that comes and goes. */
.verdict { flex: 1 1 34rem; display: grid; grid-template-columns: auto 1fr auto; align-content: center; align-items: center; gap: .1rem .6rem; min-height: 7.5rem; padding: .6rem 1rem; border-radius: 10px; background: #ffffff12; color: var(--good); font-size: 1.2rem }
.verdict.short { color: var(--short) }
.verdict h2 { font-size: inherit; font-variant-numeric: tabular-nums }
.verdict p { grid-column: 2 / -1; color: #e3eeea; font-size: .9rem }
.sign-off { grid-area: 1 / 3; padding: .1rem .7rem; border: 1px solid var(--good); border-radius: 1rem; color: var(--good); font-size: .82rem; font-weight: 600 }
.sign-off.needed { border-color: var(--caution); background: var(--caution); color: var(--ground) }
.landing { grid-column: 2 / -1; display: flex; align-items: center; gap: .75rem; min-width: 0; margin-top: .3rem }

@media (max-width: 40rem) {
  /* There's room for a long verdict too. */
  .verdict { min-height: 11rem; padding-inline: .75rem; font-size: 1rem }
  .verdict h2 { grid-column: 2 / -1 }
  .sign-off { grid-area: 3 / 2; justify-self: start; margin-top: .2rem }
  .landing { display: contents }
  .sign-off:has(+ .landing) { grid-column: 1 / 3 }
}
