.item, .stock { display: inline-flex; align-items: center; gap: 0.5rem; vertical-align: middle }
.item :global(svg) { flex: none; color: var(--muted-foreground) }

/* It overhangs its cell, and has to be above what's there to take a press on its edge. */
.stock { position: relative; margin-block: -0.3rem }
