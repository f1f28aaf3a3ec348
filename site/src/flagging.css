.flags-left { display: flex; gap: 0.375rem; color: var(--muted-foreground) }
.flags-left > :global(svg) { flex: none; margin-top: 0.2em }
.flags-left b { font-weight: 600 }
q { display: block; margin-bottom: 1rem; font: 1.125rem/1.35 var(--font-heading); overflow-wrap: anywhere }
