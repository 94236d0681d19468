@import "stet/look";

@palette { color: #b3362b; gray: warm }

:root {
  --font-heading: "Iowan Old Style", "Palatino Linotype", Palatino, Georgia, serif;
  --font-pencil: "Chalkboard SE", "Segoe Print", "Comic Neue", ui-rounded, var(--font-sans);
  --font-serial: "Courier New", ui-monospace, monospace;

  /* Things that are made of paper keep their colors after dark. */
  --ink: #2b2622;
  --paper: #fffdf6;
  --pencil: #33415c;
  --block: light-dark(#27493f, #16302a);
  --related: #dcecf7;
  --chosen: #fff0b8;
  --cursor: #ffd34e;
  --sound: #1d6b3c;
  --fault: #b3261e;

  --fault-text: light-dark(#b3261e, #ff9d94);
  --rule: light-dark(#cdbf9f, #5d6d7c);
  --tent: light-dark(#faf3e3, #33414f);
  --desk: light-dark(#fffdf8, #2a3642);
}

html { background: var(--tent); }

/* The four colors of a book of raffle tickets. */
.paper-0 { --stub: #f9d5d8; }
.paper-1 { --stub: #cfe5f4; }
.paper-2 { --stub: #d6ebc8; }
.paper-3 { --stub: #e6daf3; }

.page { max-width: 80rem; margin-inline: auto; padding: 0 1.5rem 2rem; }

.masthead {
  display: grid;
  grid-template-columns: minmax(0, 1fr) minmax(0, 1.35fr);
  gap: 0.25rem 2rem;
  align-items: center;
  min-height: 8.25rem;
}

.masthead h1 { margin: 0; font-size: clamp(1.55rem, 2.8vw, 2.3rem); line-height: 1.1; }
.masthead em { color: var(--primary-text); }
.masthead p { margin: 0.5rem 0 0; font-size: 0.95rem; color: var(--foreground); }

/* The old raffle fades while a new one is drawn, after a pause so that a quick draw doesn't flash. */
.stage { position: relative; min-height: 20rem; }
.stage[aria-busy="true"] main { opacity: 0.2; transition: opacity 0.3s 0.15s; }

.drawing {
  position: absolute;
  inset: 8rem 0 auto;
  z-index: 1;
  font: italic 1.5rem var(--font-heading);
  text-align: center;
  animation: fade-in 0.3s 0.15s backwards;
}

@keyframes fade-in {
  from { opacity: 0; }
}

main {
  display: grid;
  grid-template-columns: minmax(17rem, 22rem) minmax(19rem, 1.2fr) minmax(19rem, 1fr);
  gap: 1.75rem;
  align-items: start;
}

/* Toasts keep clear of the warning of a failed save. */
.warned .toasts { --toasts-inset: auto 1rem 5.5rem auto; }

/* On a tablet the help goes under the grid, and on a phone everything is in one column. */
@media (max-width: 66rem) {
  main { grid-template-columns: minmax(0, 1fr) minmax(0, 1.15fr); grid-template-rows: auto 1fr; gap: 1rem 1.5rem; }
  main > .clues { grid-area: 1 / 2 / 3; }
}

@media (max-width: 44rem) {
  .page { padding-inline: 0.9rem; }
  .masthead { grid-template-columns: minmax(0, 1fr); text-align: center; }
  .masthead p { font-size: 0.85rem; }
  main { grid-template: none / minmax(0, 26rem); justify-content: center; }
  main > .clues { grid-area: 3 / 1; }
}

@media (prefers-reduced-motion: reduce) {
  *, *::before, *::after { animation: none !important; transition: none !important; }
}
