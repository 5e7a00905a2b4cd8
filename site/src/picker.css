.picker { width: min(46rem, 100vw - 1.5rem); max-width: none; }

.lessons, .others { display: grid; grid-template-columns: repeat(4, minmax(0, 1fr)); gap: 0.5rem; }
.others > * { padding-inline: 0.4rem; line-height: 1.1; white-space: normal; text-align: center; text-wrap: balance; }

.tile {
  position: relative;
  display: grid;
  justify-items: center;
  gap: 0.45rem;
  padding: 0.9rem 0.25rem 0.5rem;
  border: 2px solid transparent;
  border-radius: 0.8rem;
  background: var(--paper);
  color: inherit;
  text-align: center;
  text-decoration: none;
}

.homemade { min-width: 0; grid-template-columns: minmax(0, 1fr); }
.tile:hover, .tile[aria-current] { border-color: var(--left-ink); }
.tile > svg { width: auto; height: 2.5rem; }
.left { fill: var(--left-ink); }
.right { fill: var(--right-ink); }

/* The maker stays in reach however far the list has been scrolled. */
.picker { padding-bottom: 0; scroll-padding-bottom: 5rem; }
footer { position: sticky; bottom: 0; margin: 0.75rem -0.5rem 0; padding: 0.6rem 0.5rem 1rem; background: inherit; }

.others a { position: relative; }

.medal {
  position: absolute;
  inset: -0.35rem -0.25rem auto auto;
  width: 1.4rem;
  border-radius: 50%;
  background: #5bd394;
  color: var(--dark-ink);
  line-height: 1.4rem;
  text-align: center;
}

.medal.gold { background: #ffbe3d; }

@media (width < 44rem) {
  .lessons, .others { grid-template-columns: repeat(2, minmax(0, 1fr)); }
  .tile > svg { height: 1.7rem; }
}
