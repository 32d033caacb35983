.figures { display: grid; grid-auto-flow: column; grid-auto-columns: 1fr; margin: 0; padding: .5rem 0 }
.figures div { display: flex; flex-wrap: wrap; align-items: baseline; justify-content: center; column-gap: .5rem }
.figures div + div { border-inline-start: 1px solid var(--border) }
.figures dt { color: var(--muted-foreground); font-size: .85rem }
.figures dd { margin: 0; font-size: 1.1rem; font-weight: 700 }

@media (max-width: 48rem) {
  .figures:has(> :nth-child(5)) { grid-auto-columns: auto }
  .figures div { flex-direction: column; align-items: center }
  .figures dt { font-size: .72rem }
  .figures dd { font-size: 1rem }
}

.effect { --gap: .4rem }
.effect .badge { font-size: .85rem }

.comparison { display: grid; grid-template-columns: 1fr 1fr; gap: .75rem }
.comparison > div { padding: .6rem .75rem; border: 1px solid var(--border); border-radius: var(--radius) }
.comparison dl { display: flex; flex-wrap: wrap; gap: .25rem 1.5rem; margin: .25rem 0 0 }
.comparison dl div { display: block }
.comparison dd { margin: 0; font-size: 1.1rem; font-weight: 700 }
