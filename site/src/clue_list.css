.clues h2 {
  margin: 0 0 0.35rem;
  font: 700 0.75rem var(--font-sans);
  letter-spacing: 0.14em;
  text-transform: uppercase;
  opacity: 0.75;
}

ul { display: grid; gap: 5px; margin: 0 0 0.8rem; padding: 0; list-style: none; }

.ticket {
  display: flex;
  align-items: center;
  gap: 0.4rem;
  width: 100%;
  min-height: 2.75rem;
  padding: 0 0.5rem 0 0.75rem;
  border-radius: 3px;
  text-align: start;
  white-space: normal;
  line-height: 1.25;
  color: var(--ink);
  background: var(--stub);
  /* A half circle is bitten out of each end. */
  mask:
    radial-gradient(circle at 0 50%, transparent 5px, black 5.5px) left / 51% 100% no-repeat,
    radial-gradient(circle at 100% 50%, transparent 5px, black 5.5px) right / 51% 100% no-repeat;
  transition: translate 0.12s, background-color 0.12s;
}

.ticket:hover { translate: -2px 0; }
.ticket:focus-visible { outline: 2px dashed var(--ink); outline-offset: -5px; }
.ticket[aria-current] { translate: -8px 0; background: var(--cursor); box-shadow: inset 0 0 0 2px var(--ink); }

.label { min-width: 1.1rem; text-align: center; font-size: 0.85rem; }
.words { flex: 1; padding-block: 0.25rem; }
.relative { white-space: nowrap; }

small {
  padding: 0 0.25em;
  border-radius: 3px;
  font-size: 0.72em;
  font-weight: 700;
  vertical-align: 0.1em;
  color: inherit;
  background: color-mix(in srgb, currentColor 12%, transparent);
}

mark, .left {
  padding: 0.1em 0.5em;
  border-radius: 1em;
  font-size: 0.72rem;
  font-weight: 700;
  white-space: nowrap;
  color: white;
  background: var(--fault);
}

.left { background: var(--pencil); }

.serial {
  display: grid;
  align-self: stretch;
  place-items: center end;
  width: 3.5rem;
  border-inline-start: 2px dotted rgb(0 0 0 / 0.3);
  font: 700 1.1rem var(--font-serial);
  letter-spacing: 0.05em;
}

.stamp { display: flex; width: 1rem; margin-inline-start: -0.15rem; color: var(--sound); }
.faulty .serial, .faulty .stamp { color: var(--fault); }
