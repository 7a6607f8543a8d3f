.tools { grid-area: tools; display: flex; justify-content: end; gap: 0.25rem }
.tools button { white-space: nowrap }

.moves { display: flex; flex-wrap: wrap; gap: 0.35rem; margin: 0; padding: 0; list-style: none }

.moves li {
  margin: 0;
  padding: 0.1rem 0.65rem;
  border-radius: 1rem;
  background: var(--raised);
  font-size: 0.85rem;
  font-weight: 700;
  letter-spacing: 0.06em;
}

.moves small { color: var(--soft-coral); font-size: inherit; font-weight: 400; letter-spacing: 0 }
