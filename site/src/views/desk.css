/* --desk-height in layout.css has to leave room for this, and smaller windows are styled there. */
header {
  grid-column: 1 / -1;
  display: flex;
  align-items: center;
  gap: 0.25rem 1rem;
  min-height: var(--desk-height);
  padding: 0.35rem 1rem;
  background: var(--black);
}

h1 { margin: 0; font: italic 700 1.3rem/1.5rem var(--serif); white-space: nowrap }
h1 span { color: var(--tint) }

.on-air {
  margin: 0;
  padding: 0.15rem 0.6rem;
  border-radius: 0.25rem;
  font-size: 0.7rem;
  font-weight: 800;
  letter-spacing: 0.15em;
  text-transform: uppercase;
  white-space: nowrap;
  color: #fff;
  background: #c9281d;
  box-shadow: 0 0 0.9rem #e0342888;
}

.held { background: #4a423a; box-shadow: none }

/* Another row would push the signs out of view, so if the words don't fit, they wrap instead. */
.controls { display: flex; gap: 0.25rem; margin-left: auto }
.controls button { line-height: 1.1; white-space: normal }
