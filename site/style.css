@import "stet/look";
@import "./layout.css";

@palette { color: #e8b64c; gray: warm }

:root {
  --serif: "Iowan Old Style", "Palatino Linotype", Palatino, Georgia, "Liberation Serif", serif;
  --typewriter: "American Typewriter", "Courier New", "Liberation Mono", monospace;
  --font-sans: Futura, "Avenir Next", "Gill Sans", "Segoe UI", "Liberation Sans", sans-serif;
  --black: #0d0c0f;
  --house: #17151b;
  --cream: #f6ecd6;
  --ink: #2b2420;
  --dim: #b0a695;
  --brass: #e8b64c;

  /* The stage grows with the window, so the words grow to match. */
  font-size: max(100%, min(1.1vw, 1.95vh));
}

body, .studio { color: var(--cream); background: var(--house) }

/* Each sign has a color that glows in the dark, and a deeper one that can be read on paper. */
.tint-laugh { --tint: #ffd04d; --deep: #7d5a00 }
.tint-gasp { --tint: #5fe0d2; --deep: #086660 }
.tint-applaud { --tint: #ff9ecb; --deep: #a3266a }
.tint-sigh { --tint: #9db4ff; --deep: #3a4ea8 }
.tint-boo { --tint: #ff7a59; --deep: #ad2f12 }

@media (prefers-reduced-motion: reduce) {
  .stage *, .audience *, .roll, .open li { animation: none !important; transition: none !important }
}
