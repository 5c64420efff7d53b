.item-link { display: inline; flex: initial; width: auto; padding: 0; color: inherit; font: inherit; text-align: start; white-space: normal; overflow-wrap: anywhere }
.item-link:hover { background: none; color: var(--primary-text); text-decoration: underline }
