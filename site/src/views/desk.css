header {
  grid-column: 1 / -1;
  display: flex;
  flex-wrap: wrap;
  align-items: center;
  gap: 0.25rem 1rem;
  min-height: 3rem;
  padding: 0.35rem 1rem;
  background: var(--black);
}

h1 { margin: 0; font: italic 700 1.3rem var(--serif) }
h1 span { color: var(--tint) }

.on-air {
  margin: 0;
  padding: 0.15rem 0.6rem;
  border-radius: 0.25rem;
  font-size: 0.7rem;
  font-weight: 800;
  letter-spacing: 0.15em;
  text-transform: uppercase;
  color: #fff;
  background: #c9281d;
  box-shadow: 0 0 0.9rem #e0342888;
}

.held { background: #4a423a; box-shadow: none }

.controls { display: flex; flex-wrap: wrap; gap: 0.25rem; margin-left: auto }

@media (max-width: 56rem) {
  header { justify-content: space-between }
  .controls { width: 100%; justify-content: space-between }
  .controls button { padding-inline: 0.35rem }
}

/* Where they won't fit in one row, they go three to a row, so that the pace controls stay together. */
@media (max-width: 26rem) {
  .controls button { min-width: 26% }
}
