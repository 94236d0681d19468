.not-saved {
  position: fixed;
  inset: auto 1rem 1rem;
  z-index: 2;
  display: flex;
  gap: 1rem;
  align-items: center;
  width: fit-content;
  margin-inline: auto;
  padding: 0.75rem 1rem;
  border-radius: var(--radius);
  background: var(--foreground);
  color: var(--tent);
  box-shadow: 0 4px 12px rgb(0 0 0 / 0.25);
}

.not-saved button { flex: none; color: inherit; text-decoration: underline; }
