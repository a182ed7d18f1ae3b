.audience {
  display: block;
  width: 100%;
  height: clamp(3.5rem, 9.5dvh, 6rem);
  background: linear-gradient(transparent, color-mix(in srgb, var(--tint, #8a7858) 42%, transparent) 75%);
}

.row-0 { color: #25212b; fill: currentColor }
.row-1 { color: #08070a; fill: currentColor }

.person { transition: translate 0.35s, rotate 0.6s; animation-delay: inherit }

.arm {
  fill: none;
  stroke: currentColor;
  stroke-width: 8;
  stroke-linecap: round;
  stroke-linejoin: round;
  translate: 0 60px;
  transition: translate 0.25s;
}

.doing-laugh .person { animation-name: shake; animation-duration: 0.22s; animation-iteration-count: infinite }
.doing-gasp .person { translate: 0 -11px; transition-duration: 0.12s }
.doing-gasp .arm { translate: 0 12px }
.doing-sigh .person { rotate: 13deg; translate: 0 4px }
.doing-applaud .arm { translate: 0 -8px; animation: clap 0.16s infinite alternate }
.doing-applaud .arm.right { animation-direction: alternate-reverse }
.doing-applaud .person, .doing-boo .person { animation-name: shake; animation-duration: 0.5s; animation-iteration-count: infinite }
.doing-boo .arm.right { translate: 6px -12px }

@keyframes shake { 50% { transform: translateY(-5px) rotate(-2deg) } }
@keyframes clap { from { rotate: -9deg } to { rotate: 9deg } }
