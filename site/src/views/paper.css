.transcript { padding: 0 clamp(0.5rem, 2.5vw, 2rem) 2rem; overflow-y: auto }

.sharing {
  position: sticky;
  top: 0;
  display: flex;
  flex-wrap: wrap;
  justify-content: center;
  gap: 0.4rem;
  padding: 0.75rem 0;
  background: var(--house);
}

.paper {
  --names: 5.5rem;
  max-width: 46rem;
  margin: 0 auto;
  padding: 2rem clamp(0.75rem, 3vw, 2.75rem) 3rem;
  font: 0.95rem/1.4 var(--typewriter);
  color: var(--ink);
  background: var(--cream);
}

h2, h3 { font: 700 1em var(--typewriter); text-transform: uppercase; letter-spacing: 0.06em }
h2 { margin: 0; font-size: 1.5em; text-align: center }
h3 { margin: 2rem 0 0; text-decoration: underline; text-underline-offset: 0.25em }
p { margin: 0.7rem 0 0 }

.subtitle { margin: 0; text-align: center }
.direction { margin-left: var(--names); font-style: italic; color: #5f5346 }
.speech { display: grid; grid-template-columns: var(--names) 1fr }
.speech b { text-transform: uppercase }
small { font: italic 0.9em var(--serif); color: #6f6253; white-space: nowrap }
.covered { margin: 0.15rem 0 0 var(--names); color: var(--deep) }

mark {
  padding: 0 0.35em;
  font-weight: 700;
  text-transform: uppercase;
  color: var(--ink);
  background: var(--tint);
}

@media print {
  .transcript { overflow-y: visible }
  .sharing { position: static }
}
