.panel {
  display: grid;
  align-content: start;
  gap: 0.75rem;
}

section {
  display: grid;
  align-content: start;
  gap: 0.7rem;
  padding: 0.85rem;
  border: 1px solid var(--rule);
  border-radius: 0.75rem;
  background: var(--panel);
}

section p {
  margin: 0;
  color: var(--dim);
  font-size: 0.78rem;
}

.actions {
  display: flex;
  gap: 0.4rem;
}

.actions button {
  flex: 1;
  flex-direction: column;
  gap: 0.1rem;
  height: auto;
  padding: 0.35rem 0.2rem 0.25rem;
}

.choices {
  display: grid;
  gap: 0.25rem;
  font-size: 0.85rem;
}

.segmented {
  display: flex;
  width: 100%;
}

.segmented button {
  flex: auto;
  padding-inline: 0.3rem;
  font-size: 0.8rem;
}

button[aria-pressed="true"] {
  background: #4a3418;
  color: #ffd28f;
}
