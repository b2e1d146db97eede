div {
  display: flex;
  gap: 0.75rem;
  align-items: center;
  align-self: center;
  padding: 0.25rem 0.25rem 0.25rem 0.75rem;
  border: 1px solid var(--gold);
  border-radius: var(--radius);
  background: var(--sheet);
}

p { margin: 0; font-size: 0.85rem; line-height: 1.2 }
button { flex: none }
