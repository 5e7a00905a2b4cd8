.turning { transition: rotate 0.2s ease-out; }

.thickness {
  fill: color-mix(in oklab, currentColor 62%, #2a1020);
  translate: 0 0.07px;
}

.face { fill: currentColor; }
.square { fill: rgb(255 255 255 / 0.22); }

.pin {
  fill: #fffaf0;
  stroke: color-mix(in oklab, currentColor 55%, #2a1020);
  stroke-width: 0.04;
}

/* Its pale edge sets it off from the felt and from a dark card. */
.pointer {
  fill: var(--dark-ink);
  stroke: #fffaf0;
  stroke-width: 0.05;
  stroke-linejoin: round;
  paint-order: stroke;
}

.initial {
  fill: var(--dark-ink);
  font-size: 14px;
  font-weight: 700;
  text-anchor: middle;
}
