.item, .stock { display: inline-flex; align-items: center; gap: 0.5rem; vertical-align: middle }
.item :global(svg) { flex: none; color: var(--muted-foreground) }
.stock { margin-block: -0.3rem }
