/* --caption-height in layout.css has to leave room for this, and smaller windows are styled there. */
.caption {
  display: grid;
  align-content: center;
  gap: 0.15rem;
  padding: 0 1.5rem;
  text-align: center;
  font: 1.45rem/1.25 var(--serif);
  background: var(--black);
}

p { margin: 0; text-wrap: balance }

.invitation { font-size: 0.9em }
button { justify-self: center; margin-top: 0.6rem; padding-inline: 2rem; font: 700 1.05rem var(--font-sans) }
.choices { display: flex; justify-content: center; gap: 0.5rem }
.choices button { padding-inline: 1.25rem }

.hint { color: var(--dim); font-style: italic }

.slug {
  display: flex;
  flex-wrap: wrap;
  justify-content: center;
  align-items: baseline;
  gap: 0 0.75rem;
  font-size: 0.95rem;
  color: var(--dim);
}

.speaker {
  font: 700 0.8rem var(--font-sans);
  letter-spacing: 0.18em;
  text-transform: uppercase;
  color: var(--brass);
}

.origin { color: var(--tint) }
.earlier { font-size: 0.95rem; color: var(--dim) }
.cover { color: var(--tint) }
.reaction, .prompt { min-height: 1.25em; color: var(--tint, var(--dim)); font-size: 1.05rem; font-style: italic }

.unsaid { animation: say 0.14s both }

@keyframes say { from { opacity: 0 } }
