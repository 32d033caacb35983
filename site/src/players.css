.players { display: grid; gap: .125rem; margin: 0 -.5rem; padding: 0; list-style: none }
.players li { display: flex; align-items: center; gap: .75rem; min-height: 2.75rem; padding: .25rem .5rem; border-radius: var(--radius) }
.players li.current { background: color-mix(in srgb, var(--seat) 14%, transparent) }
.players div { display: grid; flex: 1; line-height: 1.25 }

.token { flex: none; width: 1.25rem; height: 1.25rem; border-radius: 50%; background: var(--seat) }
.current .token { outline: 2px solid var(--seat); outline-offset: 2px }
