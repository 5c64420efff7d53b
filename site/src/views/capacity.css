.capacity { display: grid; align-content: start; gap: 0.35rem }
p { margin: 0 }

.buildable strong { color: var(--primary-text); font-size: 2.5rem; letter-spacing: -0.03em; line-height: 1 }
.buildable span { margin-inline-start: 0.2rem; font-weight: 500 }
.nothing strong { color: var(--warning) }

.first-out { color: var(--muted-foreground); font-size: 0.85rem; overflow-wrap: anywhere }
.first-out b { color: var(--warning) }

ol {
  display: grid;
  grid-template-columns: fit-content(45%) 1fr auto;
  gap: 0.15rem 0.6rem;
  margin: 0.15rem 0 0;
  padding: 0;
  font-size: 0.8rem;
}

.limit { display: grid; grid-column: 1 / -1; grid-template-columns: subgrid; align-items: center; margin: 0 }
.names { overflow: hidden; text-overflow: ellipsis; white-space: nowrap }
.in-full { white-space: normal; overflow-wrap: anywhere }
.lasts { color: var(--muted-foreground); font-variant-numeric: tabular-nums }

.fill { display: block; min-width: 3px; height: 8px; border-radius: 2px; background: light-dark(#b9c9da, #46586b) }
.limit:first-child .fill { background: light-dark(#e59a1f, #f2b544) }

@media (prefers-reduced-motion: no-preference) {
  .fill { transition: width 0.25s }
}
