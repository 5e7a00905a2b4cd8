.palette { display: grid; grid-template-columns: minmax(0, 1fr); justify-items: center; gap: 0.6rem; }

.colors { display: grid; grid-template-columns: repeat(6, minmax(0, 1fr)); gap: 0.6rem; width: min(100%, 66rem); }

.color-card {
  position: relative;
  display: flex;
  flex-wrap: wrap;
  align-items: center;
  justify-content: center;
  gap: 0.25rem 0.5rem;
  height: auto;
  padding: 0.5rem 0.2rem;
  border: 2px solid var(--border);
  border-radius: 1rem;
  background: var(--card);
}

.color-card svg { width: 2rem; height: auto; }
.tie-words { width: 100%; color: var(--muted-foreground); font-size: clamp(0.62rem, 1.1vw, 0.8rem); font-weight: 400; line-height: 1.25; text-align: center; }
.tie-words span { display: block; overflow: hidden; text-overflow: ellipsis; white-space: nowrap; }
.chosen { border-color: var(--paint); }

.color-card[aria-pressed=true] {
  background: color-mix(in oklab, var(--paint) 22%, var(--card));
  box-shadow: 0 0 0 2px var(--paint);
}

.warning-mark {
  position: absolute;
  inset: -0.45rem -0.3rem auto auto;
  width: 1.3rem;
  border-radius: 50%;
  background: var(--warning-red);
  color: white;
  font-weight: 700;
  line-height: 1.3rem;
  text-align: center;
}

.tools { display: flex; justify-content: center; gap: 0.4rem; }
.tools button[aria-pressed=true] { background: var(--foreground); color: var(--card); }

.tie { display: grid; grid-template-columns: repeat(2, minmax(0, 13.5rem)); gap: 0.4rem; }
.tie select { width: 100%; border: 2px solid var(--paint); background-color: var(--card); }

/* Wherever width or height is short, the color cards are smaller. */
@media (width < 56rem), (height < 30rem) {
  .colors { gap: 0.4rem; }
  .color-card { gap: 0.15rem 0.35rem; padding: 0.3rem 0; border-radius: 0.8rem; }
  .color-card svg { width: 1.5rem; }
  .color-card b { font-size: 0.9rem; }
  .tie-words { font-size: 0.62rem; }
}

/* On a phone, either way up, the cards also take two rows, and the tie goes under the tools. */
@media (width < 44rem), (width >= 40rem) and (height < 30rem) {
  .colors { grid-template-columns: repeat(3, minmax(0, 1fr)); }
  .tools { display: grid; grid-template-columns: 1fr 1fr auto; width: 100%; }
  .tie { grid-column: 1 / 4; grid-template-columns: minmax(0, 11fr) minmax(0, 10fr); }
  .tie select { padding-inline: 0.35rem 1.6rem; font-size: 0.8rem; }
}

/* On a phone on its side, it stands beside the grids, in the shelf's place. */
@media (width >= 40rem) and (height < 30rem) {
  .palette { grid-area: shelf; align-content: center; gap: 0.45rem; }
}

/* On a small phone on its side, that place is too narrow for the tools' usual padding. */
@media (40rem <= width < 44rem) and (height < 30rem) {
  .tools button { padding-inline: 0.5rem; }
}
