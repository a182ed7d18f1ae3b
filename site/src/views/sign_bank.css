/* --signs-height in layout.css has to leave room for this, and smaller windows are styled there. */
.bank {
  position: relative;
  display: grid;
  grid-template-columns: repeat(5, minmax(0, 11rem));
  justify-content: center;
  gap: clamp(0.25rem, 1.2vw, 1rem);
  padding: 1rem clamp(0.4rem, 2vw, 1.5rem) 0;
  container-type: inline-size;
}

.rail { position: absolute; inset: 0 0 auto; height: 4px; background: #3a3530 }

/* This burns down over the pause for a sign, which is `sign_time` in broadcast.stet. */
.fuse { height: 100%; background: var(--brass); animation: burn 2.8s linear both }

@keyframes burn { to { scale: 0 1 } }

.sign {
  position: relative;
  display: grid;
  grid-template-columns: 100%;
  gap: 0.3rem;
  padding: 0;
  text-align: center;
  background: none;
  opacity: 1;
  touch-action: manipulation;
}

/* The two rods that a sign hangs by. */
.sign::before {
  content: "";
  position: absolute;
  inset: -0.75rem 22% auto;
  height: 0.75rem;
  border-inline: 3px solid #3a3530;
}

.lamp {
  --glow: 62%;
  padding: var(--lamp-padding) 0;
  border: 3px solid #4a423a;
  border-radius: 0.5rem;
  font: 800 clamp(0.65rem, 2.7cqi, 1.5rem) / 1.75rem var(--font-sans);
  letter-spacing: 0.08em;
  text-transform: uppercase;
  color: color-mix(in srgb, var(--tint) var(--glow), #2a2420);
  background: color-mix(in srgb, var(--tint) 9%, #100e0d);
  box-shadow: inset 0 0 1rem #000;
  transition: color 0.2s, background 0.15s, box-shadow 0.15s, border-color 0.2s;
}

.sign[aria-disabled="true"] { cursor: default }
.sign[aria-disabled="true"] .lamp { --glow: 38% }
.ready .lamp, .sign[aria-disabled="false"]:hover .lamp { --glow: 100%; border-color: #8a7858 }
.standing-by .lamp { --glow: 100%; border-color: var(--tint); border-style: dashed }

.lit .lamp {
  color: #1c120a;
  border-color: #fff8e8;
  background: radial-gradient(#fff9, transparent 75%) var(--tint);
  box-shadow: 0 0 2.5rem 0.25rem color-mix(in srgb, var(--tint) 70%, transparent);
}

.legend { font: italic 0.9rem/1.35 var(--serif); color: var(--dim); white-space: nowrap }
.lit .legend, .standing-by .legend { color: var(--tint) }
.price { font-weight: 400; color: var(--cream) }
.price.free { font-weight: 700; color: #9be39b }
kbd { margin-right: 0.4rem; font: normal 0.7rem var(--font-sans) }
