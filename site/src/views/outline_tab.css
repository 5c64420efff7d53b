.outline { container-type: inline-size }

.headings, .branch, .order-heading { display: flex; align-items: center; gap: 0.5rem }
.headings { position: sticky; top: 0; z-index: 1; padding: 0.4rem 0.5rem; background: var(--card) }
.outline :global([role=treeitem]) { scroll-margin-top: 2rem }
.branch, .order-heading { flex: 1; min-width: 0; font-variant-numeric: tabular-nums; white-space: nowrap }
.outline :global([role=treeitem]:has(.order-heading):not([aria-selected=true])) { background: var(--secondary) }

/* The indent stops growing before it crowds out a deep row's name and figures. */
.outline :global([role=treeitem]) { --indents: min(var(--depth), 8) }
.outline :global([role=treeitem] > *) { --depth: var(--indents) }

.name { display: flex; flex: 1; align-items: center; gap: 0.4rem; min-width: 0 }
.name :global(svg) { flex: none; color: var(--muted-foreground) }
.words { overflow: hidden; text-overflow: ellipsis }
.times { flex: none; color: var(--muted-foreground); font-size: 0.85em; font-weight: 400 }
.is-product, .order-heading .words { font-weight: 700 }
.is-assembly .words { font-weight: 600 }
.chosen { color: var(--primary-text); text-decoration: underline 2px; text-underline-offset: 2px }
.idle { color: var(--muted-foreground) }

.figure, .rest { flex: none; text-align: end }
.figure { min-width: 5.5rem }
.rest { min-width: 7rem }
.taken { color: var(--ink, var(--muted-foreground)) }

.bar-room { flex: none; width: 7rem }
.bar { display: flex; height: 6px; overflow: hidden; border-radius: 3px }
.bar span { background: var(--mark) }

@container (min-width: 48rem) {
  .outline :global([role=treeitem]) { --indents: min(var(--depth), 12) }
}

@container (max-width: 44rem) {
  .bar-room { display: none }
}

@container (max-width: 34rem) {
  .outline :global([role=treeitem]) { --indents: min(var(--depth) / 2, 4) }
  .headings, .branch { gap: 0.25rem }
  .figure { min-width: 2rem }
  .rest { min-width: 5.75rem }
  .name :global(svg) { display: none }

  /* This column makes way for the names, but screen readers still get it. */
  .figure + .figure, .taken { position: absolute; clip-path: inset(50%) }
}
