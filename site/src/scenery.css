.sun { fill: light-dark(#ffb45e, #f08a5a) }
.sea { fill: light-dark(#4aa6b8, #1c4560) }
.ripples { stroke: #fff5; stroke-width: 3; stroke-linecap: round; stroke-dasharray: 46 130 20 90 }
.sand { fill: var(--sand) }
.foam { fill: none; stroke: light-dark(#fffaf0, #8fa3ad); stroke-width: 14 }
.shadow { fill: #0002 }
.starfish { fill: #e89a6a; stroke: #e89a6a; stroke-width: 5; stroke-linejoin: round }

.back { fill: light-dark(#ece2cf, #302b27) }
.post { fill: var(--timber); stroke: var(--timber-edge) }
.awning { fill: light-dark(#0e7490, #11586d) }
.awning.pale { fill: light-dark(#fffdf8, #b9b2a6) }

.wicker { fill: #c8964f }
.weave { stroke: #94662b; stroke-width: 4; stroke-dasharray: 12 8 }
.rim, .handle { fill: none; stroke: #a87533; stroke-width: 8; stroke-linecap: round }
.room { fill: var(--ink); font-size: 17px; text-anchor: end }
