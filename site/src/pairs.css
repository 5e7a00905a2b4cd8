.pair { cursor: grab; animation: appear 0.18s; }
.half { transition: translate 0.14s ease-out, filter 0.14s, opacity 0.14s; }
.held .half { filter: drop-shadow(0 0.16px 0.08px rgb(20 8 16 / 0.55)); opacity: 0.9; }
.held :global(.face) { stroke: white; stroke-width: 0.04; }
.refused .half { animation: shake 0.32s; }

.clash { animation: appear 0.12s 0.12s backwards; }
.clash circle { fill: var(--warning-red); }
.clash path { stroke: white; stroke-width: 0.05; stroke-linecap: round; }

.thread {
  fill: none;
  stroke: #b8443c;
  stroke-width: 0.05;
  stroke-linecap: round;
  pointer-events: none;
  transition: d 0.14s ease-out;
}

.twist { stroke: #fffaf0; stroke-width: 0.03; stroke-dasharray: 0.06 0.11; }

@keyframes appear { from { opacity: 0; } }

@keyframes shake {
  20%, 60% { transform: translateX(-0.06px); }
  40%, 80% { transform: translateX(0.06px); }
}
