.editor, section { display: grid; grid-template-columns: minmax(0, 1fr); align-content: start; gap: 0.85rem }
section { gap: 0.4rem; padding-top: 0.85rem; border-top: 1px solid var(--border) }

/* A sheet that grew with what the order lacks would move its buttons from under a finger. */
:global(dialog) .editor { height: 65dvh }

header { display: flex; align-items: center; gap: 0.5rem }
h2 { flex: 1; outline: none; font-size: 1.05rem; overflow-wrap: anywhere }
h2, h3, p { margin: 0 }

.fields { display: grid; grid-template-columns: minmax(0, 1fr) 10rem; gap: 0.6rem }
input { width: 100%; min-width: 0 }

.wanted { display: flex; align-items: center; justify-content: space-between; gap: 0.5rem; overflow-wrap: anywhere }
.delete { color: var(--destructive) }
