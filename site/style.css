@import "stet/look";

@palette { color: #1f6f6b; gray: warm }

:root {
  --radius: 0.7rem;
  --font-heading: "Iowan Old Style", "Palatino Linotype", Palatino, Georgia, serif;
  --left-felt: #22615f;
  --right-felt: #693659;
  --left-ink: light-dark(#22615f, #6cc7c0);
  --right-ink: light-dark(#8a3a70, #e9a3d0);
  --font-size: 15px;
  --card: light-dark(#fffdf8, #2b2527);
  --paper: light-dark(#f8efdf, #1f1a1c);

  /* These are drawn on bright paint, so they're the same in light and dark. */
  --dark-ink: #33232b;
  --warning-red: #b3132b;
}

body {
  background:
    radial-gradient(60% 60% at 22% 38%, rgb(47 160 150 / 0.13), transparent),
    radial-gradient(60% 60% at 78% 38%, rgb(200 80 150 / 0.12), transparent),
    var(--paper);
}

/* A held piece may hang over the window's edge, and a card may grow. Neither may scroll the page. */
.workshop {
  display: grid;
  grid-template-columns: minmax(0, 1fr);
  grid-template-rows: auto minmax(min(42vw, 15rem), 1fr);
  gap: 0.75rem;
  min-height: 100dvh;
  padding: 0.9rem 1.5rem 1.1rem;
  overflow: clip;
  overflow-anchor: none;
  user-select: none;
  -webkit-user-select: none;
}

.masthead {
  position: relative;
  display: grid;
  grid-template-columns: 1fr auto 1fr;
  align-items: center;
  gap: 0.25rem 1rem;
}

.masthead h1 { grid-area: 1 / 1; margin: 0; font-size: 1.45rem; color: var(--left-ink); white-space: nowrap; }
.masthead em { color: var(--right-ink); white-space: nowrap; }
.masthead h2 { margin: 0; font-size: 1.15rem; text-align: center; }
.masthead .menu { display: flex; justify-self: end; }

/* The clip's margin is for tall letters. Marks that are piled higher still are cut off. */
.puzzle-title { min-width: 0; max-width: 100%; overflow: clip; overflow-clip-margin: 0.2rem; text-overflow: ellipsis; white-space: pre; }

/* This lies in the title's place. It can go in the middle of a drag, and mustn't move the trays. */
.damage {
  position: absolute;
  grid-area: 1 / 1 / 2 / 2;
  align-self: center;
  margin: 0 0.3rem 0 0;
  padding: 0.15rem 0.6rem;
  border-radius: var(--radius);
  background: #ffbe3d;
  color: var(--dark-ink);
  font-weight: 600;
  line-height: 1.15;
}

.masthead:has(.damage) h1 { opacity: 0; }

/* A button that stands up from the paper, unless it has become the main one. */
.raised:not(.primary) { background: var(--card); box-shadow: 0 1px 3px rgb(60 30 10 / 0.2); }

/* A held pair passes under these. Those that have no background get one, so they can be read. */
.damage, .menu, .gauge, .advice, .pair-card, .cluster { z-index: 2; }
.menu, .gauge, .cluster { border-radius: var(--radius); background: var(--paper); }
.gauge { box-shadow: 0 0 0 0.2rem var(--paper); }

/* A phone that's upright, or any window as narrow. */
@media (width < 44rem) {
  .workshop { gap: 0.6rem; padding: 0.5rem 0.4rem 0.75rem; }
  .masthead { grid-template-columns: minmax(0, 1fr) auto; gap: 0; }

  /* On the narrowest phones this takes two lines, in the height that the buttons give its row. */
  .masthead h1 { margin-block: -0.3rem; padding-left: 0.4rem; font-size: 1.15rem; line-height: 1.1; white-space: normal; }
  .masthead h2 { grid-area: 2 / 1 / 3 / 3; font-size: 1rem; }
  .damage { font-size: 0.8rem; }
}

/* The upright layout was drawn for 375 pixels, which is just over 23.4rem. Narrower phones need
   these tightened. A condition can't be given a name, so the maker's rules for it are here too. */
@media (width < 23.4rem) {
  .damage { padding-inline: 0.3rem; font-size: 0.7rem; }
  .actions .group .ghost svg { display: none; }
  .actions .group button { padding-inline: 0.35rem; }
  .palette .tools button { padding-inline: 0.5rem; }
}

/* On a phone on its side, the shelf stands beside the trays. */
@media (width >= 40rem) and (height < 30rem) {
  .workshop {
    grid-template:
      "masthead masthead" auto
      "stage shelf" minmax(8.75rem, 1fr)
      "standing shelf" auto
      "controls controls" auto
      / minmax(0, 1fr) clamp(20rem, 48%, 26rem);
    gap: 0.3rem 0.6rem;
    padding: 0.25rem 0.5rem 0.4rem;
  }

  .masthead { grid-area: masthead; grid-template-columns: minmax(11rem, 1fr) auto 1fr; gap: 0 0.5rem; }
  .masthead h1 { font-size: 1.15rem; }
  .masthead h2 { grid-area: 1 / 2; font-size: 1rem; }
  .damage { font-size: 0.8rem; }
  .table-top { grid-area: stage; }
  .standing { grid-area: standing; }
  .shelf { grid-area: shelf; }
  .controls { grid-area: controls; }
}

@media (prefers-reduced-motion: reduce) {
  *, ::before, ::after { animation: none !important; transition: none !important; }
}
