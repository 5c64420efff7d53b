/* A sheet that grew with what the order lacks would move its buttons from under a finger. */
:global(dialog) .order-editor { height: 65dvh }

.fields { grid-template-columns: minmax(0, 1fr) 10rem }
section { display: grid; grid-template-columns: minmax(0, 1fr); align-content: start; gap: 0.4rem }
h3 { margin: 0 }

.wanted { display: flex; align-items: center; justify-content: space-between; gap: 0.5rem; overflow-wrap: anywhere }
