.play { display: grid; gap: 0.5rem; align-content: start; }

.clue-bar {
  display: flex;
  align-items: center;
  min-height: 4rem;
  text-align: center;
  line-height: 1.3;
}

.clue-bar p { flex: 1; margin: 0; }
.place, .complaint { display: block; font-size: 0.8rem; }
.place { opacity: 0.8; }
.complaint { font-weight: 600; color: var(--fault-text); }

.keypad { display: grid; grid-template-columns: repeat(5, 1fr); gap: 6px; touch-action: manipulation; }
.keypad button { border: 1px solid var(--rule); background: var(--desk); min-width: 0; height: 2.6rem; font: 1.35rem var(--font-pencil); }
.keypad button:hover { background: var(--muted); }
.keypad.maybes button { font-size: 0.85rem; border-style: dashed; }

.tools { display: grid; grid-template-columns: repeat(5, 1fr); gap: 6px; }
.tools button { flex-direction: column; gap: 2px; min-width: 0; height: auto; padding: 0.35rem 0; font-size: 0.75rem; }
.tools [aria-pressed="true"] { color: var(--ink); background: var(--cursor); }
