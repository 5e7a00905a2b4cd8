/* The stage is as large as will fit, and always fills its element, as the pointer's sums need. */
.table-top {
  container-type: size;
  display: grid;
  place-items: end center;
  z-index: 1;
}

/* A dragged pair is above everything, so that it's seen as it leaves its card. */
.dragging { z-index: 3; }

#stage {
  width: min(100cqw, 100cqh * var(--aspect), 6rem * var(--squares));
  overflow: visible;
  outline: none;
  touch-action: none;
}

.tray-left { --felt: var(--left-felt); }
.tray-right { --felt: var(--right-felt); }
.base { fill: light-dark(#a9733f, #5f3f24); translate: 0 0.12px; }
.rim { fill: light-dark(#e0b27a, #9c7045); }
#stage:focus-visible .rim { stroke: light-dark(#a9733f, #e0b27a); stroke-width: 0.03; }
.felt { fill: color-mix(in oklab, var(--felt) 80%, black); }
.socket { fill: var(--felt); }
