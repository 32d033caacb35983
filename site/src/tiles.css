.tiles { display: inline-flex; flex-wrap: wrap; gap: .15em; font-weight: 700 }
.tiles.large { font-size: clamp(1.1rem, 4.5vw, 1.6rem) }
.tiles span { display: grid; place-items: center; width: 1.8em; height: 1.8em; border-radius: 50%; background: var(--seat); color: white }
.tiles .shared { background: var(--joint); color: #3b2a05 }

.word-list, .fallen-list { display: grid; gap: .6rem; margin: 0; padding: 0; list-style: none }
.word-list li, .fallen-list li { display: flex; flex-wrap: wrap; align-items: center; justify-content: space-between; gap: .1rem 1rem }

/* A fallen word is under water, and has lost its colors. */
.card.fallen { background: color-mix(in srgb, #6fb9d6 16%, var(--card)) }
.fallen .tiles span { background: #4d6b7a }
.fallen .tiles .shared { background: none; box-shadow: inset 0 0 0 1px var(--muted-foreground); color: var(--muted-foreground) }
