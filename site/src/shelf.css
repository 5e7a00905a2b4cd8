.shelf {
  display: flex;
  flex-wrap: wrap;
  justify-content: center;
  gap: 0.6rem;
  margin: 0;
  padding: 0;
  list-style: none;
}

.pair-card {
  flex: 1 1 6.75rem;
  max-width: min(14rem, 28vh);
  margin: 0;
  padding: 0.35rem;
  border: 2px solid var(--border);
  border-radius: 1rem;
  background: var(--card);
}

.halves { display: grid; grid-template-columns: 1fr 1fr; }
.halves button { display: block; height: auto; padding: 0; cursor: grab; touch-action: none; }
.halves svg { display: block; width: 100%; height: auto; overflow: visible; }

/* A card's squares are tiny on a phone, so its pins are drawn larger. */
.halves :global(:is(.pin, .pointer, .initial)) { scale: 1.45; }

.in-hand { border-color: var(--paint); box-shadow: 0 0 0 2px var(--paint); }
.away svg { opacity: 0.3; }

@media (width >= 40rem) and (height < 30rem) {
  .shelf { align-content: center; gap: 0.35rem; }
  .pair-card { flex: 0 1 calc((100% - 0.75rem) / 3); max-width: none; padding: 0.15rem 0.1rem; }

  /* This leaves room for a summary in each row to take a third line. */
  .halves svg { max-height: 2.8rem; }
}
