.desk {
  padding: 0.25rem 1rem 1rem;
  border: 1px solid var(--rule);
  border-radius: 8px;
  background: var(--desk);
}

.drawer { display: grid; grid-template-columns: minmax(0, 1fr); gap: 0.7rem; margin: 0; padding-top: 0.9rem; }
.drawer :global(h2) { margin: 0; font-size: 1.3rem; }
.drawer :global(p) { margin: 0; }
