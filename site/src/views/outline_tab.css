.outline { container-type: inline-size }

.headings, .branch { display: flex; align-items: center; gap: 0.5rem }
.headings { padding: 0.25rem 0.5rem 0.5rem }
.branch { flex: 1; min-width: 0; font-variant-numeric: tabular-nums }

.name { display: flex; flex: 1; align-items: center; gap: 0.4rem; min-width: 0 }
.name :global(svg) { flex: none; color: var(--muted-foreground) }
.words { overflow: hidden; text-overflow: ellipsis }
.times { flex: none; color: var(--muted-foreground); font-size: 0.85em; font-weight: 400 }
.is-product { font-weight: 700 }
.is-assembly .words { font-weight: 600 }
.chosen { color: var(--primary-text); text-decoration: underline 2px; text-underline-offset: 2px }
.idle { color: var(--muted-foreground) }

.figure, .rest { flex: none; text-align: end }
.figure { min-width: 5.5rem }
.rest { min-width: 7rem }
.taken { color: var(--ink, var(--muted-foreground)) }

.bar-room { flex: none; width: 7rem }
.bar { display: flex; height: 6px; overflow: hidden; border-radius: 3px }
.bar span { background: var(--mark) }

@container (max-width: 44rem) {
  .bar-room { display: none }
}

@container (max-width: 34rem) {
  .headings, .branch { gap: 0.25rem }
  .headings { font-size: 0.62rem; letter-spacing: 0 }
  .headings .figure { width: 2.5rem }
  .figure { min-width: 2.5rem }
  .rest { min-width: 4.75rem }
  .name :global(svg) { display: none }
}
