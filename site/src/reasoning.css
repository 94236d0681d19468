.stages { display: grid; gap: 0.5rem; margin: 0; padding: 0; list-style: none; --cameo: 2rem; }
.stages li { display: grid; grid-template-columns: auto minmax(0, 1fr); gap: 0.5rem; margin: 0; line-height: 1.4; }
.so-far { grid-column: 1 / -1; }

.conclusion {
  padding: 0.5rem 0.75rem;
  border-radius: 4px;
  font-weight: 700;
  color: var(--ink);
  background: var(--chosen);
}
