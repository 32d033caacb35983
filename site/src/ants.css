.body { fill: var(--ant-body) }
.limbs { fill: none; stroke: var(--ant-body); stroke-width: 1.8; stroke-linecap: round; stroke-linejoin: round }
.eyes { stroke: white; stroke-width: 5.5; stroke-linecap: round }
.pupils { stroke: #20130b; stroke-width: 2.6; stroke-linecap: round }
.belly { fill: var(--seat); stroke: var(--belly-ring, none); stroke-width: 4 }
.letter { fill: white; font: 700 21px var(--font-sans); text-anchor: middle }
