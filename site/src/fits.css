header { display: flex; align-items: center; gap: 0.6rem; --cameo: 3.25rem; }
header div { flex: 1; }
header p { margin: 0; }

.using-maybes { justify-self: start; margin: 0 0 -0.5rem; padding-block: 0.35rem; }

.striking { display: flex; flex-wrap: wrap; align-items: center; justify-content: space-between; gap: 0 0.5rem; }
.striking label { margin: 0; padding-block: 0.35rem; }

.keeping { display: flex; flex-wrap: wrap; align-items: center; gap: 0.35rem 0.6rem; }

.numbers {
  display: grid;
  grid-template-columns: repeat(auto-fill, minmax(3.4rem, 1fr));
  gap: 4px;
  max-height: 11.5rem;
  padding: 2px;
  overflow-y: auto;
}

.numbers button {
  padding: 0;
  border: 0;
  border-radius: 3px;
  font: 700 1.05rem var(--font-serial);
  color: var(--ink);
  background: var(--stub);
}

.numbers button:has(s) { font-weight: 400; background: color-mix(in srgb, var(--stub) 35%, var(--paper)); }
.numbers s { text-decoration: line-through 2px var(--fault); }
.numbers button:hover { background: var(--chosen); }
.link { justify-self: start; }

.company {
  display: flex;
  flex-wrap: wrap;
  gap: 5px;
  padding-top: 0.7rem;
  border-top: 1px dashed var(--rule);
  --cameo: 1.6rem;
}

.company h3 { flex-basis: 100%; margin: 0 0 0.15rem; font: 700 0.85rem var(--font-sans); }
.company button { gap: 0.2rem; padding: 0 0.65rem 0 0.35rem; border-radius: 2rem; font-size: 0.85rem; }
.company [aria-pressed="true"] { color: var(--ink); background: var(--cursor); }
