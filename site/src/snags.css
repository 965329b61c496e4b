.snags { display: flex; flex-wrap: wrap; gap: 0.4rem }

form { overflow-wrap: anywhere }

.choice {
  justify-content: start;
  width: 100%;
  height: auto;
  min-height: 3rem;
  border-inline-start: 5px solid var(--cover);
  text-align: start;
  white-space: normal;
}

/* All four buttons fit one row of a phone, so the directions don't jump as they come and go. */
@media (width < 26rem) {
  .snags { gap: 0.25rem }
  .snags button { padding-inline: 0.4rem }
  .snags :global(svg) { display: none }
}
