.guide {
  padding-inline: 0.85rem;
  color: var(--dim);
  font-size: 0.82rem;
}

ul {
  margin: 0 0 0.5rem;
  padding: 0;
  list-style: none;
}

li { margin: 0 0 0.3rem; }

b,
summary {
  color: var(--cream);
  font-weight: 500;
}

details {
  margin: 0;
  padding: 0;
  border: 0;
  border-top: 1px solid var(--rule);
  border-radius: 0;
}

summary { padding: 0.45rem 0; }
p { margin: 0 0 0.6rem; }
