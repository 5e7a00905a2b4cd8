.shelf {
  display: flex;
  flex-wrap: wrap;
  justify-content: center;
  gap: 0.6rem;
  margin: 0;
  padding: 0;
  list-style: none;
}

.pair-card {
  flex: 1 1 6.75rem;
  max-width: min(14rem, 28vh);
  margin: 0;
  padding: 0.35rem;
  border: 2px solid var(--border);
  border-radius: 1rem;
  background: var(--card);
}

.halves { display: grid; grid-template-columns: 1fr 1fr; }
.halves button { display: block; height: auto; padding: 0; cursor: grab; touch-action: none; }
.halves svg { display: block; width: 100%; height: auto; overflow: visible; }

/* A card's squares are tiny on a phone, so its pins are drawn larger. */
.halves :global(:is(.pin, .pointer, .initial)) { scale: 1.45; }

.in-hand { border-color: var(--paint); box-shadow: 0 0 0 2px var(--paint); }
.away svg { opacity: 0.3; }
