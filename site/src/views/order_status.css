.badges { flex: none; white-space: nowrap }

.lacks { margin: 0; font-size: 0.9rem; overflow-wrap: anywhere }
.lacks b { color: var(--warning); font-weight: 600 }

/* A line doesn't break between a part and its number. */
.lacks span { display: inline-block }
