.confetti { pointer-events: none; }

rect {
  opacity: 0;
  stroke: white;
  stroke-width: 0.004;
  transform-box: fill-box;
  transform-origin: center;
  animation: spread 2s ease-out, toss 2s;
}

@keyframes spread { to { translate: var(--across) 0; } }

@keyframes toss {
  0% { opacity: 1; transform: translateY(-0.2px) rotate(0turn); animation-timing-function: ease-out; }
  40% { transform: translateY(var(--height)) rotate(1turn); animation-timing-function: ease-in; }
  80% { opacity: 1; }
  100% { opacity: 0; transform: translateY(0) rotate(2turn); }
}
