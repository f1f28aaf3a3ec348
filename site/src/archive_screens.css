q { display: block; padding-top: 0.25rem; font: 1.125rem/1.35 var(--font-heading); quotes: none; overflow-wrap: anywhere }
small { display: block; padding-bottom: 0.25rem; overflow-wrap: anywhere }
