h2 { margin: 0; font-size: 1.05rem }
ul { display: grid; gap: 0.5rem; margin: 0; padding: 0; font-size: 0.92rem }
li { display: flex; align-items: baseline; gap: 0.4rem; margin: 0; overflow-wrap: anywhere }

/* A dotted leader joins each name to its packs. */
li::after { content: ""; flex: 1; border-bottom: 1px dotted var(--input) }
b { order: 1; flex: none; font-weight: 600 }

footer { padding-top: 0.6rem; border-top: 2px solid var(--foreground); text-align: end }
