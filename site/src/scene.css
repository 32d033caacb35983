.scene { display: block; width: 100%; border-radius: var(--radius) }

.scene-frame { overflow-x: auto; contain: inline-size; border-radius: var(--radius) }

@media (max-width: 56rem) {
  .scene-frame .scene { min-width: var(--legible-width) }
}

.vacancy { fill: #ffffff30; stroke: light-dark(#5f7f6b, #93a9b8); stroke-width: 1.5; stroke-dasharray: 3 4 }

.bridge-ant { transition: opacity .5s, translate .5s }
.bridge-ant.shared { --belly-ring: var(--joint) }
.bridge-ant.draft { opacity: .55; translate: 0 -8px }

.joint { color: var(--joint); fill: currentColor }
.joint line { stroke: currentColor; stroke-width: 5; stroke-linecap: round }
.joint text { fill: #3b2a05; font: 700 14px var(--font-sans); text-anchor: middle }
.joint.weakest { color: var(--weak-joint) }
.joint.weakest text { fill: white }

.crossing-ant { translate: var(--x) var(--y) }

@media (prefers-reduced-motion: no-preference) {
  .crossing-ant { animation: march 4s linear backwards }
}

@keyframes march {
  0% { translate: -30px 140px }
  12% { translate: calc(var(--near) - 30px) 140px }
  18% { translate: var(--near) var(--heads) }
  35% { translate: calc((var(--near) + 500px) / 2) calc(var(--heads) + var(--sag) * .75) }
  52% { translate: 500px calc(var(--heads) + var(--sag)) }
  69% { translate: calc((var(--far) + 500px) / 2) calc(var(--heads) + var(--sag) * .75) }
  86% { translate: var(--far) var(--heads) }
}
