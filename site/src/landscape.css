.sky { fill: url(#sky) }
.sky-top { stop-color: light-dark(#bfe3f2, #101a33) }
.sky-bottom { stop-color: light-dark(#fdf4d7, #2b3a55) }
.sun { fill: light-dark(#ffe08a, #e8ecf5) }
.far-hills { fill: light-dark(#d3e6bd, #24394a) }
.near-hills { fill: light-dark(#b4d69b, #1f3a3b) }
.water { fill: light-dark(#6fb9d6, #1b4766) }
.blades { fill: light-dark(#9ccb7c, #2c5238) }
.turf { fill: light-dark(#5c9e3f, #396e35) }
.earth { fill: light-dark(#ad7a4b, #55392a) }
.deep-earth { fill: light-dark(#93623a, #432c20) }
.berry { fill: light-dark(#f0625a, #8f2f33) }

.cloud, .ripples, .pebbles, .seeds { fill: none; stroke-linecap: round }
.cloud { stroke: light-dark(#fff, #2a3655); stroke-width: 20; opacity: .8 }
.ripples { stroke: #ffffff70; stroke-width: 2.5 }
.pebbles { stroke: #ffffff26; stroke-width: 9 }
.seeds { stroke: #ffe9a8; stroke-width: 3 }
