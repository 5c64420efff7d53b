h2, p { margin: 0; overflow-wrap: anywhere }

.entries { display: grid; gap: 0.5rem }
label { display: flex; align-items: center; gap: 0.5rem; overflow-wrap: anywhere }
.product-name { flex: 1; min-width: 4rem }
input { flex: none; width: 6rem; font-variant-numeric: tabular-nums; text-align: end }
.wanted { min-width: 3.25rem; font-weight: normal }

.alert { display: grid; gap: 0.25rem }

/* On the narrowest phones, a name needs a line of its own. */
@media (max-width: 23rem) {
  label { flex-wrap: wrap; row-gap: 0.15rem }
  .product-name { flex-basis: 100% }
  .wanted { flex: 1 }
}
