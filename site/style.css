@import "stet/look";

/* The build works out the page's colors from this one. */
@palette { color: #3f7a2e; gray: warm }

:root {
  --radius: 12px;
  --font-size: 16px;
  --font-heading: "Iowan Old Style", "Palatino Linotype", Georgia, "DejaVu Serif", serif;

  --paper: light-dark(#faf5e8, #161511);
  --ant-body: light-dark(#43291a, #c9a888);
  --joint: #f2bb30;
  --weak-joint: #c93a22;
}

html, body { background: var(--paper) }
main.flow { max-width: 74rem }
main.flow.narrow { max-width: 42rem }
.card { background: var(--card) }
.card.my-turn { border-color: var(--primary); box-shadow: 0 0 0 3px color-mix(in srgb, var(--primary) 22%, transparent) }

/* Nothing that people write widens the page. It wraps, or is cut off if no line can break in it. */
h1, h2, h3, p, small, figcaption, .wraps { overflow-wrap: anywhere; overflow-x: clip }
h1, h2, h3, p, small, figcaption, .wraps, div, hgroup, ul, ol, li { min-width: 0 }

/* The picture reaches the screen's edges by taking back just this much. */
@media (max-width: 36rem) {
  main.flow { --page-margin: min(1rem, 4vw); padding-inline: var(--page-margin) }
}

/* Each seat's ants have a color, on which a white letter can be read. */
.seat-0 { --seat: #b4451f }
.seat-1 { --seat: #1f6f9c }
.seat-2 { --seat: #7a4aa8 }
.seat-3 { --seat: #357a38 }
.seat-4 { --seat: #b23a70 }
.seat-5 { --seat: #7d6410 }

/* A wide column and a narrow one, which stack on a phone. */
.two-columns { display: grid; gap: 1.25rem; grid-template-columns: minmax(0, 1fr); align-items: start }
.two-columns > .stack { gap: 1.25rem }
@media (min-width: 56rem) {
  .two-columns { grid-template-columns: minmax(0, 1fr) 22rem }
}

.signed-out { visibility: hidden }
.sign-in-again { width: 26rem; border: 0; background: none; box-shadow: none }
.sign-in-again[open] { display: grid; gap: 1rem }
.sign-in-again > .row { order: -1 }
.sign-in-again::backdrop { background: var(--paper) }
fieldset[name=code] { display: contents }
