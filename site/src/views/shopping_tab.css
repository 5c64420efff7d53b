/* A grouped table keeps the width of all its columns, even once its rows have become cards. */
.shopping :global(table) { width: 100% !important; min-width: 0 !important }

/* On a tablet, or beside the editor, the columns close up so that their headings fit. */
@media (48rem < width < 70rem) {
  .shopping :global(:is(th, td):not(:first-child)) { padding-inline: 0.3rem }
  .shopping :global(thead th *) { white-space: normal }
}

/* The table shows a group's arrow only under the pointer, as it does a column's. */
.shopping :global(.table-sort[aria-expanded] svg) { opacity: 1 }

.subtotal :global(small) { display: block; white-space: normal }
