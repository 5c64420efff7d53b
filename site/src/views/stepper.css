.stepper {
  display: inline-flex;
  flex: none;
  align-items: center;
  border: 1px solid var(--input);
  border-radius: var(--radius);
  background: var(--card);
}

input {
  width: auto;
  min-width: 2.75rem;
  min-height: 0;
  height: 1.9rem;
  padding: 0 0.2rem;
  border: 0;
  background: none;
  box-shadow: none;
  field-sizing: content;
  font-variant-numeric: tabular-nums;
  font-weight: 600;
  text-align: center;
}

@supports not (field-sizing: content) {
  input { width: 4rem }
}
