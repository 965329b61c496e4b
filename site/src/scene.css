.scene { display: block; width: 100%; overflow: visible; user-select: none; -webkit-user-select: none }

.plank { fill: var(--timber); stroke: var(--timber-edge) }
.blocked { fill: light-dark(#d9ccb2, #4b443c) }
.name, .room { fill: var(--ink); font-size: 14px }
.name { font-weight: 700 }
.room { text-anchor: end }
.overfilled .plank { fill: #b3261e }
.overfilled text { fill: white }

.book { transition: transform 0.6s cubic-bezier(0.5, 0, 0.2, 1) }
:global(.editable) .book { cursor: grab; transition-duration: 0.2s }
:global(.editable) .book:hover .cover { filter: brightness(1.2) }
.book text { fill: white; dominant-baseline: central }
.author { font-weight: 700 }
.title { font: italic 13px var(--font-heading) }
.cover { fill: var(--cover); stroke: #0005 }
.shade-1 .cover { fill: color-mix(in oklab, var(--cover), black 7%) }
.shade-2 .cover { fill: color-mix(in oklab, var(--cover), black 14%) }
.flag { fill: light-dark(#ee5332, #ff8a6b) }
.bands { stroke: #f6dfa577; stroke-width: 2 }

.guiding .book:not(.lit) .cover { fill: color-mix(in oklab, var(--cover), var(--sand) 22%) }
.lit .cover { stroke: #ffd84d; stroke-width: 6 }

.arrow { fill: none; stroke: #e0401f; stroke-width: 5; stroke-linecap: round; pointer-events: none }
.halo { stroke: white; stroke-width: 10 }
.arc { stroke-dasharray: 10 10 }
.head { fill: #e0401f; stroke: white; stroke-width: 2.5; stroke-linejoin: round }

/* The next arrow waits for the last book to land. */
.arrow { animation: appear 0.3s 0.45s backwards }

@keyframes appear { from { opacity: 0 } }

@media (prefers-reduced-motion: reduce) {
  .book, :global(.editable) .book { transition: none }
  .arrow { animation: none }
}
