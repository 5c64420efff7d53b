h3 { margin: 0 0 0.5rem }
ul { margin: 0; padding: 0; outline: none }

li, form { display: flex; flex-direction: row; align-items: center; gap: 0.5rem; margin: 0 0 0.35rem }
li > :global(svg) { flex: none; color: var(--muted-foreground) }
form { margin-top: 0.6rem }

.quantity { flex: none; width: 3.75rem; padding-inline: 0.4rem; text-align: center }
.what { flex: 1; width: 100%; min-width: 0; overflow-wrap: anywhere }
.choice { display: inline-flex; align-items: center; gap: 0.5rem; white-space: normal; overflow-wrap: anywhere }
.choice :global(svg) { flex: none }
