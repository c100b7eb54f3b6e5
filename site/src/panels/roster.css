ul { margin: 0; padding: 0; list-style: none; }

li {
  position: relative;
  display: grid;
  grid-template-columns: 1.4rem 3.6rem 4.6rem 1fr 1.1rem;
  align-items: center;
  gap: 0.5rem;
  height: 2rem;
  margin: 0;
  border-top: 1px solid var(--rule);
  font-size: 0.875rem;
  white-space: nowrap;
}

.cue { display: flex; align-items: center; gap: 0.25rem; }
.tick { display: flex; color: var(--primary-text); }
