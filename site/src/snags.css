.snags { display: flex; flex-wrap: wrap; gap: 0.4rem }

form { overflow-wrap: anywhere }

.choice {
  justify-content: start;
  width: 100%;
  height: auto;
  min-height: 3rem;
  border-inline-start: 5px solid var(--cover);
  text-align: start;
  white-space: normal;
}
