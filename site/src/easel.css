.easel { cursor: crosshair; }

.sheet-left { color: var(--left-ink); }
.sheet-right { color: var(--right-ink); }
.paper { fill: var(--card); stroke: var(--border); stroke-width: 0.04; }
.blank { fill: currentColor; opacity: 0.16; }

.letter { opacity: 0.5; }

.fault {
  fill: none;
  stroke: var(--warning-red);
  stroke-width: 0.1;
  stroke-dasharray: 0.18 0.2;
  stroke-linecap: round;
  filter: drop-shadow(0 0 0.03px white) drop-shadow(0 0 0.03px white);
}

.placed-pin { transition: translate 0.14s ease-out; }
.crowded { scale: 0.7; }

.cursor { fill: none; stroke: var(--dark-ink); stroke-width: 0.08; filter: drop-shadow(0 0 0.03px white) drop-shadow(0 0 0.03px white); }
.easel:not(:focus) .cursor { opacity: 0.35; }
