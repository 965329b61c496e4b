.scene { display: block; width: 100%; overflow: visible; user-select: none; -webkit-user-select: none }

.sun { fill: light-dark(#ffb45e, #f08a5a); pointer-events: none }
.sea { fill: light-dark(#4aa6b8, #1c4560) }
.ripples { stroke: #fff5; stroke-width: 3; stroke-linecap: round; stroke-dasharray: 46 130 20 90 }
.sand { fill: var(--sand) }
.foam { fill: none; stroke: light-dark(#fffaf0, #8fa3ad); stroke-width: 14 }
.shadow { fill: #0002 }
.starfish { fill: #e89a6a; stroke: #e89a6a; stroke-width: 5; stroke-linejoin: round }

.back { fill: light-dark(#ece2cf, #302b27) }
.post, .plank { fill: light-dark(#fffdf8, #6b6157); stroke: light-dark(#cfc1a6, #25211d) }
.blocked { fill: light-dark(#d9ccb2, #4b443c) }
.awning { fill: light-dark(#0e7490, #11586d) }
.awning.pale { fill: light-dark(#fffdf8, #b9b2a6) }

.name, .room { fill: var(--ink); font-size: 14px }
.name { font-weight: 700 }
.room { text-anchor: end }
.basket text { font-size: 17px }
.overfilled .plank { fill: #b3261e }
.overfilled text { fill: white }

.book { transition: transform 0.6s cubic-bezier(0.5, 0, 0.2, 1) }
:global(.editable) .book { cursor: grab; transition-duration: 0.2s }
:global(.editable) .book:hover .cover { filter: brightness(1.2) }
.book text { fill: white; dominant-baseline: central }
.author { font-weight: 700 }
.title { font: italic 13px var(--font-heading) }
.cover { fill: var(--cover); stroke: #0005 }
.shade-1 .cover { fill: color-mix(in oklab, var(--cover), black 7%) }
.shade-2 .cover { fill: color-mix(in oklab, var(--cover), black 14%) }
.flag { fill: light-dark(#ee5332, #ff8a6b) }
.bands { stroke: #f6dfa577; stroke-width: 2 }

.guiding .book:not(.lit) .cover { fill: color-mix(in oklab, var(--cover), var(--sand) 22%) }
.lit .cover { stroke: #ffd84d; stroke-width: 6 }

.arrow { fill: none; stroke: #e0401f; stroke-width: 5; stroke-linecap: round; pointer-events: none }
.halo { stroke: white; stroke-width: 10 }
.arc { stroke-dasharray: 10 10; animation: flow 0.8s linear infinite }
.head { fill: #e0401f; stroke: white; stroke-width: 2.5; stroke-linejoin: round }

@keyframes flow { to { stroke-dashoffset: -20 } }

.wicker { fill: #c8964f }
.weave { stroke: #94662b; stroke-width: 4; stroke-dasharray: 12 8 }
.rim, .handle { fill: none; stroke: #a87533; stroke-width: 8; stroke-linecap: round }

@media (prefers-reduced-motion: reduce) {
  .book, :global(.editable) .book { transition: none }
  .arc { animation: none }
}
