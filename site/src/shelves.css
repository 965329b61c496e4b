.shelf { display: grid; grid-template-columns: minmax(0, 1fr); gap: 0.4rem; padding-top: 1rem; border-top: 1px solid var(--border) }
.shelf > button { justify-self: start }

.heading { display: flex; align-items: center; gap: 0.75rem }
.heading h3 { min-width: 4rem; font-size: 1.1rem }
.heading small { flex: 1 }
.heading .input { flex: none; width: 6.5rem }
.room.danger { color: var(--destructive); font-weight: 600 }

.entry {
  display: flex;
  flex: 1;
  align-items: center;
  gap: 0.5rem;
  min-width: 0;
  padding-inline-start: 0.6rem;
  border-inline-start: 5px solid var(--cover);
  border-radius: 3px;
}

.entry > span { display: grid; flex: 1; line-height: 1.25; overflow-wrap: anywhere }
.entry > small { flex: none }
.entry b { font-weight: 600 }
