.ending {
  grid-column: 1 / -1;
  display: grid;
  grid-template: 100% / minmax(0, 1fr) minmax(0, 1fr);
}

.credits { overflow-y: auto; text-align: center; background: var(--black) }
.curtain-call { display: grid; height: min(40dvh, 58vw) }

.review {
  position: relative;
  max-width: min(30rem, 100% - 2rem);
  margin: -0.75rem auto 0;
  padding: 0.7rem 1.25rem 0.9rem;
  font-family: var(--serif);
  color: var(--ink);
  background: #e9dfc8;
  box-shadow: 0 4px 14px #000a;
  outline: none;
  rotate: -1deg;
}

.review figcaption {
  padding-bottom: 0.2rem;
  border-bottom: 3px double;
  font: 700 0.85rem var(--serif);
  font-variant: small-caps;
  letter-spacing: 0.2em;
  color: inherit;
}

.review h2 { margin: 0.45rem 0 0; font: 700 1.5rem/1.1 var(--serif); text-wrap: balance }
.review p { margin: 0 }
.stars { font-size: 1.3rem; letter-spacing: 0.15em; color: #ad2f12 }
.verdict { font-size: 1rem }
.advice { font-size: 0.9rem; font-style: italic; color: #5f5346 }

.actions { display: flex; flex-wrap: wrap; justify-content: center; gap: 0.5rem; margin: 1.25rem 1rem 0 }

.roll { padding: 0 1rem 2.5rem; font: 1.1rem/1.3 var(--serif); animation: rise 2.5s ease-out }
.roll p { margin: 0; font-style: italic }

h3 {
  margin: 1.5rem 0 0.5rem;
  font: 700 0.75rem var(--font-sans);
  letter-spacing: 0.22em;
  text-transform: uppercase;
  color: var(--brass);
}

ul { margin: 0; padding: 0; list-style: none }
li { display: grid; grid-template-columns: 1fr 1fr; align-items: baseline; gap: 1rem; margin: 0.25rem 0 }
li b { text-align: right; font-weight: 400 }
li i { text-align: left; color: var(--tint, var(--dim)) }

@keyframes rise { from { opacity: 0; translate: 0 4rem } }

/* A printer leaves out the black, and would catch the credits as they fade in. */
@media print {
  .ending { display: block }
  .credits { overflow-y: visible; color: var(--ink); background: white }
  .roll { animation: none }
  h3, li i { color: var(--deep, var(--ink)) }
}
