.ground { fill: rgb(40 20 10 / 0.14); }
.body { fill: #ec9a62; }
.belly { fill: #ffe6c4; }
.paw { fill: #c9703f; }
.limb { fill: none; stroke: #c9703f; stroke-width: 8; stroke-linecap: round; stroke-linejoin: round; }
.eye { fill: white; }
.pupil { fill: var(--dark-ink); transition: translate 0.14s; }
.mouth { fill: none; stroke: var(--dark-ink); stroke-width: 2.5; stroke-linecap: round; stroke-linejoin: round; }
.mood-delighted .mouth { fill: #8a2a3a; }

.patting { transform-origin: -33px -64px; animation: pat 0.26s ease-out infinite alternate; }
.rubbing { animation: rub 0.9s linear infinite; }
.mood-calm :is(.patting, .rubbing) { animation: none; }
.mood-delighted .patting { animation-duration: 0.14s; }
.mood-delighted .rubbing { animation-duration: 0.5s; }

@keyframes pat { to { rotate: -16deg; } }

/* The two rotations cancel, which leaves the paw upright as it goes round. */
@keyframes rub {
  from { transform: rotate(0turn) translateX(4px) rotate(0turn); }
  to { transform: rotate(1turn) translateX(4px) rotate(-1turn); }
}
