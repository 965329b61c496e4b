@import "stet/look";

@palette { color: #0e7490; gray: warm }

:root {
  --font-heading: "Iowan Old Style", "Palatino Linotype", Georgia, "Liberation Serif", serif;
  --font-size: 15px;
  --radius: 10px;
  --sky-high: light-dark(#bfe0ea, #141c38);
  --sky-low: light-dark(#ffdcb4, #6b4560);
  --sand: light-dark(#f3e0b8, #41382f);
  --ink: light-dark(#33302b, #f1e9dc);
  --paper: light-dark(#fffdf8, #211f1d);
  --timber: light-dark(#fffdf8, #6b6157);
  --timber-edge: light-dark(#cfc1a6, #25211d);
  --coral: light-dark(#cf3f24, #ff8a6b);
}

/* Each language has a color, which is dark enough to carry white lettering. */
.language-0 { --cover: #1f7a5c }
.language-1 { --cover: #9c3550 }
.language-2 { --cover: #28629f }
.language-3 { --cover: #92600f }
.language-4 { --cover: #674b9e }
.language-5 { --cover: #55691c }
.language-6 { --cover: #14707d }
.language-7 { --cover: #5b5651 }

.beach {
  display: grid;
  grid-template: "header panel" auto "view panel" 1fr / minmax(0, 1fr) 28rem;
  column-gap: 2rem;
  min-height: 100dvh;
  padding: 1.25rem max(2rem, 50vw - 46rem);
  overflow: clip;
  background: linear-gradient(var(--sky-high), var(--sky-low) 26rem);
}

.beach > header {
  grid-area: header;
  z-index: 1;
  display: flex;
  flex-wrap: wrap;
  align-items: baseline;
  justify-content: center;
  gap: 0 1rem;
  color: var(--ink);

  h1 { margin: 0; font-size: 2rem }
  p { margin: 0; font: italic 1.1rem var(--font-heading) }
}

.view {
  grid-area: view;
  position: sticky;
  top: 0.5rem;
  align-self: start;
  justify-self: center;
  /* Three shelves and the basket just fit the window's height. */
  width: min(100%, max(36rem, (100dvh - 6.5rem) * 1.1));
}

.hint { position: relative; margin: 0; color: var(--ink); font-size: 0.85rem; text-align: center; text-wrap: balance }

.panel {
  grid-area: panel;
  position: sticky;
  top: 1.25rem;
  z-index: 1;
  align-self: start;
  display: grid;
  grid-template-columns: minmax(0, 1fr);
  gap: 1rem;
  padding: 1.25rem 1.5rem 1.5rem;
  border-radius: 18px;
  background: var(--paper);
  box-shadow: 0 10px 40px #0003;

  h2, h3, p { margin: 0 }
  h2 { font-family: var(--font-heading) }
}

/* The tabs stay in sight while a long list scrolls under them. */
.panel.preparing { grid-template-rows: auto minmax(0, 1fr); gap: 0; max-height: calc(100dvh - 2.5rem); padding: 0 }

.toolbar {
  display: flex;
  align-items: center;
  padding: 0.6rem 1rem 0 1.5rem;

  [role=tablist] { flex: 1; min-width: 0 }
}

.sheet {
  display: grid;
  grid-template-columns: minmax(0, 1fr);
  grid-auto-rows: max-content;
  gap: 1rem;
  margin: 0;
  padding: 1.25rem 1.5rem 1.5rem;
  overflow-y: auto;
}

/* Resume stays in sight, however long the list of books is. */
.paused {
  position: sticky;
  bottom: 0;
  z-index: 1;
  display: flex;
  gap: 0.5rem;
  padding: 0.75rem 1rem;
  border-top: 1px solid var(--border);
  border-radius: 0 0 18px 18px;
  background: var(--paper);

  .primary { flex: 1 }
}

.entry {
  display: flex;
  flex: 1;
  align-items: center;
  gap: 0.5rem;
  min-width: 0;
  padding-inline-start: 0.6rem;
  border-inline-start: 5px solid var(--cover);
  border-radius: 3px;
}

.entry > span { display: grid; flex: 1; line-height: 1.25; overflow-wrap: anywhere }
.entry > small { flex: none }
.entry b { font-weight: 600 }

.letters { display: flex; flex-wrap: wrap; gap: 2px; margin-block: 0.25rem }
.letters:empty { display: none }

.letters span {
  min-width: 1.3rem;
  padding: 0.05rem 0.25rem;
  border-radius: 4px;
  background: var(--muted);
  font-size: 0.85rem;
  text-align: center;
}

.strays { padding: 0.2rem 0.9rem; border: 0; border-radius: var(--radius); background: light-dark(#fdf0cf, #453716) }
.strays ul { margin-block: 0.5rem; padding-inline-start: 1.2rem }

dialog.listing { width: min(52rem, 100vw - 1.5rem); max-width: none; --code-min-height: 12rem; --code-max-height: 48dvh }
/* A draft that's waiting is quoted under the field, and may have hundreds of lines. */
.draft dl { max-height: 6rem; overflow-y: auto }
.draft dd { margin: 0 }
.draft button + button { margin-inline-start: 0.5rem }

.pair { display: grid; grid-template-columns: 1fr 1fr; gap: 0.75rem }
dialog [role=status]:empty { display: none }

button.large { min-height: 3.25rem; font-size: 1.1rem }

.verdict {
  display: grid;
  gap: 0.5rem;

  h2 { font-size: 1.75rem; line-height: 1.15 }
  p { color: var(--muted-foreground) }
}

.figures {
  display: grid;
  grid-template-columns: repeat(3, 1fr);
  gap: 0.5rem;
  margin: 0;

  div { display: grid; align-content: start; padding: 0.6rem 0.7rem; border-radius: var(--radius); background: var(--muted) }
  dt { order: 1; color: var(--muted-foreground); font-size: 0.8rem; font-weight: 400 }
  dd { margin: 0; font: 700 1.5rem var(--font-heading); white-space: nowrap }
}

.errands {
  display: grid;
  gap: 0.4rem;
  margin: 0;
  padding: 0;
  list-style: none;

  li {
    display: flex;
    align-items: baseline;
    justify-content: space-between;
    gap: 0.75rem;
    margin: 0;
    padding-inline-start: 0.6rem;
    border-inline-start: 5px solid var(--cover);
    border-radius: 3px;
    overflow-wrap: anywhere;
  }

  small { flex: none; color: var(--muted-foreground) }
}

@media (width < 60rem) {
  .beach {
    grid-template: "header" auto "view" auto "panel" 1fr / minmax(0, 1fr);
    gap: 0.5rem;
    padding: 0.75rem;
  }

  /* While she's moving books, the directions matter more than the picture. */
  .beach.walking { grid-template-areas: "header" "panel" "view"; grid-template-rows: auto auto 1fr }
  .beach.walking > header p { display: none }
  .beach > header h1 { font-size: 1.5rem }
  .beach > header p { font-size: 1rem }
  .panel { position: relative; top: 0; justify-self: center; width: min(100%, 36rem); padding: 1rem }
  .panel.preparing { max-height: none }
  .toolbar { padding: 0.5rem 0.5rem 0 1rem }
  .sheet { padding: 1rem; overflow: visible }
  .view { position: static; width: min(100%, 44rem) }
}
