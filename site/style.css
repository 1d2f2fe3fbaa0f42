@import "stet/look";

@palette { color: #14685a; gray: warm }

:root { --radius: 8px; --font-figure: "Iowan Old Style", Charter, Cambria, "Liberation Serif", serif }

html, body { background: light-dark(#f5f2eb, #121110) }
h1, h2, p { margin: 0 }
h1 { font-family: var(--font-figure); font-size: 1.5rem; letter-spacing: -.01em }
h2 { font-size: 1rem }

.page { display: grid; grid-template-columns: minmax(0, 1fr); gap: 1rem; max-width: 90rem; margin: auto; padding: 1rem clamp(.6rem, 2vw, 2rem) 2rem }
.workspace, .workspace > aside { display: grid; grid-template-columns: minmax(0, 1fr); align-items: start; gap: 1rem }

@media (min-width: 76rem) {
  .workspace:has(aside) { grid-template-columns: minmax(0, 1fr) clamp(22rem, 28vw, 26rem); grid-template-rows: auto 1fr }
  .workspace > aside { grid-area: 1 / 2 / 3 }
}
