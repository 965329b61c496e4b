.shelf { display: grid; grid-template-columns: minmax(0, 1fr); gap: 0.4rem; padding-top: 1rem; border-top: 1px solid var(--border) }
.shelf > button { justify-self: start }

.heading { display: flex; align-items: center; gap: 0.75rem }
.heading h3 { min-width: 4rem; font-size: 1.1rem }
.heading small { flex: 1 }
.heading .input { flex: none; width: 6.5rem }
.room.danger { color: var(--destructive); font-weight: 600 }

.shelf :global(ul:not(:has(li))) { display: grid; place-items: center; border: 1px dashed var(--border); border-radius: var(--radius) }
.shelf :global(ul:not(:has(li)))::before { content: "No books yet"; color: var(--muted-foreground) }

.out ul { display: grid; grid-template-columns: minmax(0, 1fr); gap: 0.5rem; margin: 0; padding: 0 }
.out li { margin: 0 }
