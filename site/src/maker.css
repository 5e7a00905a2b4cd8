/* Its height is fixed, so that the grids don't move in the middle of a stroke. */
.verdict { position: relative; display: grid; justify-self: center; width: min(100%, 40rem); height: 3.6rem; }
.verdict .bubble { padding-block: 0; line-height: 1.3; }
.verdict:has(.another) .bubble { padding-right: 9.6rem; }
.another { position: absolute; right: 0.5rem; z-index: 2; align-self: center; width: 8.8rem; padding: 0; }

.actions { display: flex; flex-wrap: wrap; justify-content: center; gap: 0.4rem 2rem; }
.group { display: flex; align-items: center; justify-content: center; gap: 0.4rem; }
.last-steps > :not(.primary) { background: var(--card); box-shadow: 0 1px 3px rgb(60 30 10 / 0.2); }
