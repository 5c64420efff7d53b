/* Its width doesn't follow the number, so another digit moves neither button. */
.stepper {
  display: inline-grid;
  grid-template-columns: auto 7ch auto;
  flex: none;
  align-items: center;
  border: 1px solid var(--input);
  border-radius: var(--radius);
  background: var(--card);
  font-variant-numeric: tabular-nums;
  font-weight: 600;
}

input {
  width: 100%;
  min-width: 0;
  min-height: 0;
  height: 1.9rem; /* stepper_height in unsaved.stet allows for this. */
  padding: 0;
  border: 0;
  background: none;
  box-shadow: none;
  font-variant-numeric: inherit;
  font-weight: inherit;
  text-align: center;
}

.long { font-size: 0.75em }
