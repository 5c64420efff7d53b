.welcome {
  display: flex;
  flex-wrap: wrap;
  align-items: center;
  gap: 0.5rem;
  padding: 0.5rem 0.75rem 0.5rem 1.25rem;
  border-radius: 12px;
  background: light-dark(#dfe9f3, #1a2837);
  font-size: 0.9rem;
}

p { flex: 1 1 20rem; margin: 0 }
button:not(.ghost) { background: var(--card) }
