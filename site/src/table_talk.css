.lines { display: grid; gap: .4rem; max-height: 15rem; overflow-y: auto; font-size: .9rem }
.lines p { margin: 0 }
.lines p:not(.said) { color: var(--muted-foreground) }
.said { padding: .3rem .6rem; border-radius: .6rem; background: color-mix(in srgb, var(--seat, gray) 16%, transparent) }
.writing { display: grid; grid-template-columns: 1fr auto; gap: .5rem; align-items: start }
.writing input { width: 100% }
