.standing {
  display: grid;
  grid-template-columns: 1fr minmax(0, 31rem) 1fr;
  align-items: center;
  gap: 0.5rem 1.5rem;
}

.advice {
  position: relative;
  display: grid;
  place-items: center;
  margin: 0;
  padding: 0.5rem 1rem;
  border-radius: 1.25rem;
  background: var(--card);
  box-shadow: 0 1px 6px rgb(60 30 10 / 0.14);
  text-align: center;
}

/* This tail makes the advice look as if the mascot is saying it. */
.advice::before {
  content: "";
  position: absolute;
  top: -0.5rem;
  width: 1.1rem;
  height: 0.6rem;
  background: inherit;
  clip-path: polygon(50% 0, 100% 100%, 0 100%);
}

.gauge {
  display: grid;
  align-items: center;
  gap: 0.6rem;
  color: var(--muted-foreground);
  font-variant-numeric: tabular-nums;
  white-space: nowrap;
}

.gauge-left { --fill: var(--left-ink); grid-template-columns: minmax(0, 7rem) auto; justify-self: end; }
.gauge-right { --fill: var(--right-ink); grid-template-columns: auto minmax(0, 7rem); justify-self: start; }

.tube { height: 0.6rem; border-radius: 1rem; background: rgb(128 110 100 / 0.25); }
.tube div { height: 100%; border-radius: inherit; background: var(--fill); transition: width 0.3s; }
.gauge-right .tube { order: 1; }
.gauge-right .tube div { margin-left: auto; }

.controls { display: flex; flex-wrap: wrap; justify-content: center; gap: 0.4rem 2rem; }
.cluster { display: flex; align-items: center; justify-content: center; gap: 0.4rem; }

/* These take each other's place, and mustn't slide another button under the pointer as they do. */
.next, .hand { width: min(30rem, 100%); }
.hand > * { flex: 1; }

@media (width < 44rem) {
  .standing { grid-template-columns: 1fr 1fr; }
  .standing .advice { grid-area: 1 / 1 / 2 / 3; min-height: 3.6rem; padding-block: 0; line-height: 1.3; }
  .next, .hand > * { height: 3.4rem; }
  .hand > * { flex-direction: column; gap: 0.2rem; padding: 0; }
}

@media (width >= 40rem) and (height < 30rem) {
  .standing { grid-template-columns: 1fr 1fr; gap: 0.35rem 1rem; }
  .standing .advice { grid-area: 1 / 1 / 2 / 3; min-height: 2.6rem; padding: 0 0.6rem; }
  .advice, .gauge { font-size: 0.875rem; line-height: 1.25; }
  .controls { flex-wrap: nowrap; gap: 0.6rem; }
  .next { flex-shrink: 1; }
  .cluster { gap: 0.25rem; }
  .controls button { height: 2.25rem; gap: 0.25rem; padding: 0 0.4rem; font-size: 0.85rem; }
  .hand > * { flex-direction: row; }
}
