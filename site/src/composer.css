.composer { gap: .75rem; max-width: none }
.composer > .row { align-items: center; justify-content: space-between }

.starters { display: flex; flex-wrap: wrap; gap: .35rem }
.starters button { background: color-mix(in srgb, var(--joint) 28%, transparent) }

.spelling { display: flex; gap: .5rem }
.spelling > * { height: 2.75rem }
.spelling input { flex: 1; min-width: 0; font-size: 1.2rem; font-weight: 700; letter-spacing: .12em; text-transform: uppercase }
.spelling input::placeholder { font-size: .85rem; font-weight: 400; letter-spacing: 0; text-transform: none }

.advice { flex: 1 1 18rem; align-content: center; min-height: 2rem }

@media (max-width: 36rem) {
  .starters { flex: 1 0 100% }
  .starters button { flex: 1; flex-direction: column; gap: 0; height: auto; padding: .25rem 0; line-height: 1.2 }
}
