.products { display: grid; gap: 0.5rem }

header { display: flex; align-items: center; gap: 0.75rem }
header p { flex: 1; margin: 0; font-size: 0.85rem }
h2, h3 { margin: 0; font-size: 1.05rem; overflow-wrap: anywhere }

.cards { display: grid; grid-template-columns: repeat(auto-fill, minmax(max(18rem, 30%), 1fr)); gap: 1rem }
.cards.compact { grid-template-columns: repeat(auto-fill, minmax(min(19rem, 100%), 1fr)) }
.product { display: grid; align-content: start; gap: 0.75rem }

.compact .product { gap: 0.35rem; padding-block: 0.75rem }
.compact :global(.buildable strong) { font-size: 1.6rem }

.title { display: flex; align-items: center; gap: 0.5rem }
.title > div { flex: 1; min-width: 0 }
.on-order { flex: none; margin: 0; color: var(--muted-foreground); font-size: 0.85rem }
.on-order b { color: var(--foreground); font-size: 1.05rem }

.cards:empty { display: none }
.steps { display: grid; gap: 0.4rem; margin: 0; padding-inline-start: 2.5rem }
.steps li::marker { color: var(--primary-text); font-weight: 700 }

/* On a phone the cards are swiped through, so that the lists stay within reach. */
@media screen and (max-width: 48rem) {
  .cards { display: flex; gap: 0.6rem; overflow-x: auto; scroll-snap-type: x proximity }
  .product { flex: 1 0 88%; scroll-snap-align: start }
}
