aside {
  padding: 1rem;
  overflow-y: auto;
  border-left: 1px solid #2e2a33;
  background: #1e1b23;
}

h2, dt {
  font: 700 0.7rem var(--font-sans);
  letter-spacing: 0.16em;
  text-transform: uppercase;
  color: var(--dim);
}

h2 { margin: 1.25rem 0 0.6rem }
h2:first-child { margin-top: 0.25rem }

.aside { margin: 0.9rem 0 0; font: italic 1rem/1.45 var(--serif); color: var(--dim) }
.aside :global(kbd) { font-style: normal }

.steps { display: grid; gap: 0.9rem; margin: 0; padding-left: 1.3rem; font: 1.08rem/1.35 var(--serif) }
.steps b, .steps li::marker { color: var(--brass) }

.budget { display: grid; grid-template-columns: 1fr 1fr; gap: 0.5rem; margin: 0 }
.budget dt { letter-spacing: 0.08em }
.budget dd { margin: 0; font: 700 2rem/1.15 var(--serif); font-variant-numeric: lining-nums }
.overdrawn dd, .overrun { color: #ff7a59 }
.cost { color: var(--dim) }
.overrun, .cost { margin: 0.25rem 0 0; font: italic 1rem var(--serif) }

.open, .paid { display: grid; gap: 0.45rem; margin: 0; padding: 0; list-style: none }
.open li, .paid li { margin: 0 }

.open li {
  display: grid;
  grid-template-columns: auto 1fr;
  gap: 0.1rem 0.5rem;
  padding: 0.45rem 0.65rem;
  border-radius: 2px;
  color: var(--ink);
  background: color-mix(in srgb, var(--tint) 38%, var(--cream));
  box-shadow: 0 2px 4px #0008;
  rotate: -0.4deg;
  animation: pin 0.35s ease-out;
}

.open li:nth-child(even) { rotate: 0.5deg }
.open .next { outline: 2px solid var(--tint); outline-offset: 2px }

.title { grid-column: 1 / -1; font: 700 0.95rem/1.2 var(--typewriter) }
.kind { font: italic 0.85rem var(--serif); color: var(--deep) }
.waiting { font-size: 0.75rem; text-align: right }
.open :global(.later) { grid-column: 1 / -1 }
.next .waiting { font-weight: 800 }

.paid li { display: flex; align-items: center; gap: 0.4rem; font: 0.95rem var(--serif); color: var(--tint) }

@keyframes pin { from { opacity: 0; translate: -1.5rem 0.5rem } }
