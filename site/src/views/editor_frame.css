.editor { display: grid; grid-template-columns: minmax(0, 1fr); align-content: start; gap: 0.85rem }
.editor > :global(section) { padding-top: 0.85rem; border-top: 1px solid var(--border) }

header { display: flex; align-items: center; gap: 0.5rem }
h2 { flex: 1; margin: 0; outline: none; font-size: 1.05rem; overflow-wrap: anywhere }

/* Each editor sets the columns for its own fields. */
.editor > :global(.fields) { display: grid; gap: 0.6rem }
.editor > :global(.fields :is(input, select)) { width: 100%; min-width: 0 }

.delete { color: var(--destructive) }
