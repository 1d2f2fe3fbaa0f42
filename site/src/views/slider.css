/* The browser's own slider lies over the track, which is inset by half a handle so that they line up. */
.slider { --handle: 26px; --grip: repeating-linear-gradient(90deg, #11332d 0 2px, #0000 2px 4px) center / 10px 14px no-repeat #fff; position: relative; height: 72px }
.track { position: absolute; inset: 40px calc(var(--handle) / 2) auto; height: 20px }
.zone { position: absolute; inset: 0 auto 0 0; border-radius: 5px 0 0 5px }
.zone.own { width: 100%; border-radius: 5px }
.zone.above { right: 0; border-radius: 0 5px 5px 0 }
.own { background: #4fbf94 }
.manager { background: var(--caution) }
.beyond { background: repeating-linear-gradient(135deg, #5b7a73 0 2px, #21453e 2px 6px) }

input { position: absolute; inset: 28px 0 auto; width: 100%; height: 44px; margin: 0; padding: 0; border: 0; outline: 0; appearance: none; background: none; cursor: ew-resize; touch-action: pan-y }
input::-webkit-slider-runnable-track { height: 44px; background: none; box-shadow: none }
input::-moz-range-track { background: none }
input::-moz-range-progress { background: none }
input::-webkit-slider-thumb { appearance: none; width: var(--handle); height: 44px; margin: 0; border: 0; border-radius: 8px; background: var(--grip); box-shadow: 0 2px 8px #0008 }
input::-moz-range-thumb { width: var(--handle); height: 44px; border: 0; border-radius: 8px; background: var(--grip); box-shadow: 0 2px 8px #0008 }
input:focus-visible::-webkit-slider-thumb { outline: 2px solid #fff; outline-offset: 2px }
input:focus-visible::-moz-range-thumb { outline: 2px solid #fff; outline-offset: 2px }

.flag { position: absolute; top: -20px; bottom: 0 }
.flag::before { content: ""; position: absolute; inset: 0 auto 0 -1px; width: 2px; background: #fff }
.flag::after { content: ""; position: absolute; inset: 11px 0 auto; border-top: 2px dashed var(--short) }
.flag-label { position: absolute; top: -40px; padding: 0 .6rem; border-radius: 4px; background: #fff; color: var(--ground); font-size: .78rem; font-weight: 700; line-height: 22px; white-space: nowrap }

.under-track { display: flex; flex-wrap: wrap; align-items: center; justify-content: space-between; gap: .75rem 1.5rem }
.legend { display: flex; flex-wrap: wrap; gap: .25rem 1.4rem; margin: 0; padding: 0; list-style: none; color: var(--quiet); font-size: .85rem }
.legend li { margin: 0 }
.legend i { display: inline-block; width: .9em; height: .9em; margin-right: .45em; border-radius: 3px; vertical-align: -.1em }
.legend b { color: #fff; font-variant-numeric: tabular-nums }

.aims { display: flex; flex-wrap: wrap; gap: .4rem }
.aims button { flex: auto; border: 1px solid #6d948a; background: none; color: #fff }
.aims button:enabled:hover { background: #ffffff1c }
.aims button[aria-pressed=true]:enabled { border-color: var(--good); background: var(--good); color: var(--ground) }
