/* A grouped table keeps the width of all its columns, even once its rows have become cards. */
.shopping :global(table) { width: 100% !important; min-width: 0 !important }

.subtotal :global(small) { display: block; white-space: normal }
