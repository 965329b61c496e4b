.progress { display: flex; align-items: center; gap: 0.75rem; min-height: 2rem; font-weight: 600; white-space: nowrap }
.progress progress { flex: 1; min-width: 2rem }

/* The buttons stay in one place from move to move, so that they can be pressed without looking. */
.step { display: grid; grid-template-columns: minmax(0, 1fr); align-content: start; gap: 1rem; min-height: 31rem }
.controls { position: sticky; bottom: 0.5rem; display: grid; grid-template-columns: auto 1fr; gap: 0.5rem }

.routine { padding: 0.6rem 0.9rem; border-radius: var(--radius); background: var(--muted) }
ol.routine { margin: 0; padding-inline-start: 2.5rem; overflow-wrap: anywhere }
.routine li { margin: 0 }
.routine span { white-space: nowrap }
.made { color: var(--muted-foreground); text-decoration: line-through }

.ending { justify-items: center; padding-top: 6rem; text-align: center; overflow-wrap: anywhere }
.ending :global(svg) { width: 5rem; height: 5rem; color: var(--coral); stroke-width: 1.5 }

.in-hand {
  padding: 0.8rem 1rem 0.8rem 1.6rem;
  border-radius: 4px 12px 12px 4px;
  background: linear-gradient(90deg, #0004 0.6rem, #fff2 0 0.7rem, transparent 0), var(--cover);
  color: white;
  overflow-wrap: anywhere;
}

.in-hand h2 { color: inherit; font-size: 1.6rem; line-height: 1.15 }
.in-hand p { font-size: 1.1rem; font-weight: 600 }
.in-hand small { color: inherit }

section { display: grid; gap: 0.35rem }
h3 { font-size: 1.25rem }
.put h3 { color: var(--coral) }
.position { overflow-wrap: anywhere }
.aside { color: var(--muted-foreground) }

.close-up {
  display: grid;
  grid-template-columns: repeat(3, minmax(0, 1fr));
  gap: 3px;
  padding-top: 0.75rem;
  border-bottom: 5px solid light-dark(#d9ccb2, #6b6157);
}

.tile {
  display: grid;
  align-content: center;
  height: 3.5rem;
  padding: 0 0.5rem;
  border-radius: 5px 5px 0 0;
  background: var(--cover);
  color: white;
  font-size: 0.85rem;
  line-height: 1.25;
  text-align: center;
}

.tile > * { overflow: hidden; text-overflow: ellipsis; white-space: nowrap }
.tile i { font-family: var(--font-heading) }
.tile.vacant { background: none; color: var(--muted-foreground) }
.take .tile:nth-child(2) { translate: 0 -0.5rem; border-radius: 5px }

.put .tile:nth-child(2) {
  border: 2px dashed var(--coral);
  border-bottom: 0;
  background: none;
  color: var(--coral);
}

@media (width < 60rem) {
  .step { min-height: 28rem; gap: 0.75rem }
  .in-hand h2 { font-size: 1.3rem }
  h3 { font-size: 1.1rem }
  .tile { height: 3rem }
}
