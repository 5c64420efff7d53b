.page { --gutter: max(1.5rem, (100% - 86rem) / 2) }

.top {
  display: flex;
  align-items: center;
  gap: 0.25rem;
  min-height: 3.25rem;
  padding: 0 var(--gutter);
  background: #16324f;
}

.top > :global(button), h1 { color: #fff }
.top > :global(button:is(:hover, [aria-expanded=true])) { background: #ffffff24 }
.top > :global(button:focus-visible) { outline-color: #f2c14e }

h1 { display: flex; flex: 1; margin: 0; align-items: center; gap: 0.6rem; font-size: 1.1rem; white-space: nowrap }
h1 :global(svg) { color: #f2c14e }

main { display: grid; grid-template-columns: minmax(0, 1fr); gap: 1rem; padding: 1rem var(--gutter) calc(3rem + var(--unsaved-height)) }

.bench { display: flex; align-items: start; gap: 1rem }
.lists { flex: 1; padding-top: 0.4rem }
.lists :global([role=tabpanel]) { padding-top: 0.75rem }

/* This leaves Shelves just room to be a table in a window of 1280 px that has a scroll bar. */
@media (min-width: 60rem) {
  .lists { padding-inline: 1rem }
}

@media (max-width: 40rem) {
  .page { --gutter: 0.6rem }
}
