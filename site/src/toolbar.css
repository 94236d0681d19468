nav {
  display: flex;
  flex-wrap: wrap;
  align-items: center;
  gap: 0.5rem 1.25rem;
  margin-block: 0.4rem 1rem;
  padding-block: 0.45rem;
  border-block: 1px dashed var(--rule);
}

form { display: flex; flex-flow: row nowrap; align-items: center; gap: 0.5rem; }
label { white-space: nowrap; }
input { width: 6.75rem; font-family: var(--font-serial); font-weight: 700; }
.others { display: flex; margin-inline-start: auto; }

/* The buttons keep their words for a screen reader, and show only their icons. */
@media (max-width: 56rem) {
  .others button { gap: 0; padding-inline: 0.65rem; font-size: 0; }
  .others :global(svg) { width: 1.25rem; height: 1.25rem; }
}

@media (max-width: 44rem) {
  nav { justify-content: center; gap: 0.35rem 0.25rem; }
  .segmented { flex-basis: 100%; max-width: 26rem; }
  .segmented button { flex: 1; }
  .others { margin: 0; }
}
