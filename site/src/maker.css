/* Its height is fixed, so that the grids don't move in the middle of a stroke. */
.verdict { justify-self: center; width: min(100%, 40rem); height: 3.6rem; padding-block: 0; line-height: 1.3; }

.actions { display: flex; flex-wrap: wrap; justify-content: center; gap: 0.4rem 2rem; }
.group { display: flex; align-items: center; justify-content: center; gap: 0.4rem; }
