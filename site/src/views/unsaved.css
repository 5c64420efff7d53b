.unsaved {
  position: fixed;
  inset: auto 0 0;
  display: flex;
  align-items: center;
  justify-content: center;
  gap: 0.75rem;
  width: auto;
  max-width: none;
  min-height: var(--unsaved-height);
  margin: 0;
  padding: 0.25rem 0.75rem;
  border: 0;
  border-top: 2px solid var(--destructive);
  border-radius: 0;
  background: linear-gradient(var(--destructive-soft) 0 0), var(--card);
  color: var(--foreground);
  font-size: 0.9rem;
  font-weight: 600;
  line-height: 1.15;
}

p { margin: 0 }
button { flex: none; background: var(--card) }
