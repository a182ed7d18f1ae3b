.stage { position: relative; overflow: hidden; container-type: size; background: var(--black) }

/* A picture that was any wider would take in the actors who are waiting in the wings. */
svg { position: absolute; inset: 0; width: 100%; height: 100%; max-width: 300cqh; margin: auto }

/* The lamps fall off toward the wings, and take the color of a sign that's lit. */
.stage::after, .wash { content: ""; position: absolute; inset: 0; pointer-events: none }
.stage::after { background: radial-gradient(ellipse 62% 95% at 50% 62%, transparent 58%, #0d0c0fd9 108%) }
.wash { mix-blend-mode: multiply; transition: background-color 0.6s }
.wash.on { background-color: color-mix(in srgb, var(--tint) 24%, transparent) }

.title-card, .scene-card {
  position: absolute;
  z-index: 1;
  display: grid;
  place-content: center;
  justify-items: center;
  gap: 0.4rem;
  text-align: center;
  font-family: var(--serif);
}

.title-card {
  inset: 0 0 auto;
  padding: 3cqh 1rem 8cqh;
  background: linear-gradient(#0d0c0f 30%, #0d0c0fd0 68%, transparent);
}

.scene-card {
  inset: 0;
  background: repeating-conic-gradient(#201d26 0 7.5deg, #17151b 0 15deg);
  animation: lift 0.5s 1.7s both;
}

@keyframes lift { to { opacity: 0 } }

p, h2 { margin: 0 }
h2 { font: italic 700 clamp(1.5rem, min(6cqw, 10cqh), 3.5rem) / 1.1 var(--serif) }

.presents {
  font: 700 0.75rem var(--font-sans);
  letter-spacing: 0.22em;
  text-transform: uppercase;
  color: var(--brass);
}
