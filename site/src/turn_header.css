header { display: flex; align-items: start; gap: 0.75rem; padding-bottom: 0.625rem; border-bottom: 2px solid var(--border) }
header > div { flex: 1; min-width: 0 }
b { color: var(--primary-text); font: 2.75rem/1 var(--font-heading) }
h2 { margin: 0.125rem 0; font: 600 1rem/1.3 var(--font-sans); overflow-wrap: anywhere }
small { display: flex; flex-wrap: wrap; align-items: center; gap: 0 0.75rem }
small > button { font-size: inherit }
.due { border-color: var(--primary-text) }
.idle b, .idle h2 { color: var(--muted-foreground) }
