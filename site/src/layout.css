.brand { font: 600 1.125rem var(--font-heading); white-space: nowrap }
.logo { flex: none; width: 1.75rem; fill: var(--primary-text) }
.own-name { max-width: 8rem; overflow: hidden; text-overflow: ellipsis }
header > .row { flex-wrap: nowrap; gap: 0 }

/* The bar drops its words as it narrows, until the links move to the bottom of a phone. */
@media (width < 76rem) { .roomy { display: none } }
@media (48rem <= width < 64rem), (width < 23rem) { .brand-name { display: none } }
