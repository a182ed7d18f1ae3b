@import "stet/look";

@palette { color: #e8b64c; gray: warm }

:root {
  --serif: "Iowan Old Style", "Palatino Linotype", Palatino, Georgia, "Liberation Serif", serif;
  --typewriter: "American Typewriter", "Courier New", "Liberation Mono", monospace;
  --font-sans: Futura, "Avenir Next", "Gill Sans", "Segoe UI", "Liberation Sans", sans-serif;
  --black: #0d0c0f;
  --house: #17151b;
  --cream: #f6ecd6;
  --ink: #2b2420;
  --dim: #b0a695;
  --brass: #e8b64c;

  /* The stage grows with the window, so the words grow to match. */
  font-size: max(100%, min(1.1vw, 1.95vh));
}

body { color: var(--cream); background: var(--house) }

/* Each sign has a color that glows in the dark, and a deeper one that can be read on paper. */
.tint-laugh { --tint: #ffd04d; --deep: #7d5a00 }
.tint-gasp { --tint: #5fe0d2; --deep: #086660 }
.tint-applaud { --tint: #ff9ecb; --deep: #a3266a }
.tint-sigh { --tint: #9db4ff; --deep: #3a4ea8 }
.tint-boo { --tint: #ff7a59; --deep: #ad2f12 }

/* The desk's height has room for the buttons of a touch screen, which are the larger. The stage
   gets what the desk, the caption and the signs leave. */
.studio {
  --desk-height: 3rem;
  --signs-height: 6.25rem;
  --room: calc(100dvh - var(--desk-height) - var(--signs-height));
  display: grid;
  grid-template: auto minmax(0, 1fr) / minmax(0, 1fr) clamp(17rem, 24vw, 24rem);
  height: 100dvh;
  min-height: 36rem;
  color: var(--cream);
  background: var(--house);
}

.floor { display: grid; grid-template: minmax(0, 1fr) minmax(8.25rem, max-content) / 100%; overflow: hidden }

/* In the corner, a notice would hide the signs just as they're needed. So during the show the
   newest one goes over the stage. */
.studio:has(.on-air) .toasts { --toasts-inset: var(--desk-height) auto auto 0.5rem }
.studio:has(.on-air) .toast ~ .toast { display: none }

/* The controls go in a row beneath the title. */
@media (max-width: 56rem) {
  .studio { --desk-height: 4.75rem; --signs-height: 5.75rem; display: block; height: auto }
  .floor { grid-template-rows: clamp(7.5rem, var(--room) - 10.5rem, min(64vw, 45dvh)) 10.5rem }
}

/* On an upright phone they take two rows during the show. */
@media (max-width: 34rem) and (orientation: portrait) {
  .studio:has(.on-air) { --desk-height: 7.25rem }
}

/* A phone that's held sideways has the caption beside the stage, to leave room for the signs. Their
   lamps are half a rem shorter there. */
@media (max-height: 35rem) and (orientation: landscape) {
  .studio { display: block; height: auto; min-height: 0 }
  .floor { grid-template: max(10rem, var(--room) + 0.5rem) / minmax(0, 4fr) minmax(0, 5fr) }
  .floor > :nth-child(n + 3) { grid-column: 1 / -1 }
  .studio:has(.on-air) .toasts { max-width: 40vw }
}

/* Paper can't be scrolled, so a printout of any width is one column, as long as it needs. */
@media print {
  .studio { display: block; height: auto }
}

@media (prefers-reduced-motion: reduce) {
  .stage *, .audience *, .roll, .open li { animation: none !important; transition: none !important }
}
