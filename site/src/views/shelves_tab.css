.item, .stock { display: inline-flex; align-items: center; gap: 0 0.5rem; vertical-align: middle }
.item :global(svg) { flex: none; color: var(--muted-foreground) }
.stock { flex-wrap: wrap }
.unit { white-space: normal; overflow-wrap: anywhere }

/* A stepper is taller than a line of text, and shouldn't make its row taller. */
.shelves :global(td.card-top) { padding-block: 0.15rem }
