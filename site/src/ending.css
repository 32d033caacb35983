.ending h2 { color: var(--primary-text); font: 700 1.6rem var(--font-heading) }

/* This button can have a friend's name in it, so it grows downward. */
.ending button { max-width: 100%; height: auto; min-height: 2rem; padding-block: .25rem; white-space: normal }

.limits { display: grid; grid-template-columns: 1fr 1fr; gap: .75rem; margin: 0 }
.limits div { display: block; padding: .6rem 1rem; border: 2px solid var(--border); border-radius: var(--radius) }
.limits .deciding { border-color: var(--joint); background: color-mix(in srgb, var(--joint) 14%, transparent) }
.limits dd { margin: 0; font-size: 1.4rem; font-weight: 700 }
