/* Its height is fixed, so that the grids don't move in the middle of a stroke. */
.verdict { position: relative; display: grid; justify-self: center; width: min(100%, 40rem); height: 3.6rem; }
.verdict .bubble { padding-block: 0; line-height: 1.3; }
.verdict:has(.another) .bubble { padding-right: 9.6rem; }
.another { position: absolute; right: 0.5rem; z-index: 2; align-self: center; width: 8.8rem; padding: 0; }

.actions { display: flex; flex-wrap: wrap; justify-content: center; gap: 0.4rem 2rem; }
.group { display: flex; align-items: center; justify-content: center; gap: 0.4rem; }

@media (width < 44rem) {
  .verdict { height: 4.4rem; }
  .verdict .bubble { padding-inline: 0.7rem; }
  .verdict:has(.another) .bubble { padding-right: 6.4rem; }
  .another { width: 5.6rem; height: 3rem; line-height: 1.15; white-space: normal; }
  .actions { display: grid; grid-template-columns: minmax(0, 1fr); }
  .group { flex-wrap: wrap; gap: 0.2rem; justify-content: space-between; }
  .group button { padding-inline: 0.5rem; }
  .last-steps { gap: 0.4rem; }
  .last-steps > * { flex: 1; height: 3rem; }
}

@media (width >= 40rem) and (height < 30rem) {
  .verdict { grid-area: standing; height: 3.5rem; }
  .verdict .bubble { padding-inline: 0.6rem; line-height: 1.2; }
  .verdict:has(.another) .bubble { padding-right: 6.4rem; }
  .another { width: 5.4rem; height: 2.6rem; padding: 0 0.3rem; font-size: 0.85rem; line-height: 1.15; white-space: normal; }
  .actions { grid-area: controls; display: flex; flex-wrap: nowrap; justify-content: space-between; gap: 0.6rem; }
  .group { flex-wrap: nowrap; gap: 0.25rem; }
  .group button { padding-inline: 0.6rem; font-size: 0.85rem; }
  .last-steps > * { flex: auto; height: 2.4rem; }
}
