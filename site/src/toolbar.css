nav {
  display: flex;
  flex-wrap: wrap;
  align-items: center;
  gap: 0.5rem 1.25rem;
  margin-block: 0.4rem 1rem;
  padding-block: 0.45rem;
  border-block: 1px dashed var(--rule);
}

form { display: flex; flex-flow: row nowrap; align-items: center; gap: 0.5rem; }
label { white-space: nowrap; }
input { width: 6.75rem; font-family: var(--font-serial); font-weight: 700; }
.others { display: flex; margin-inline-start: auto; }
