.profile { display: flex; align-items: stretch; gap: 2px; }

.profile button {
  display: flex;
  flex: 0 1 2.3rem;
  flex-direction: column;
  justify-content: end;
  align-items: center;
  gap: 2px;
  min-width: 0;
  height: auto;
  padding: 4px 3px 1px;
  border-radius: 4px;
  font-size: 0.75rem;
}

.profile svg { width: 100%; height: auto; }
.profile button:hover { background: var(--muted); }
.profile button[aria-current] { font-weight: 700; color: var(--ink); background: var(--cursor); }

.width-1 { fill: #5aa58f; }
.width-2 { fill: #4f86c6; }
.width-3 { fill: #dd7f2b; }
.width-4 { fill: #c93a2e; }

.walk { display: grid; gap: 0.9rem; align-content: start; }
.turns { display: grid; grid-template-columns: 1fr auto 1fr; align-items: center; gap: 1rem; }
