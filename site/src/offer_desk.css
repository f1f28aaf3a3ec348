.desk { padding: 1.25rem; border-radius: calc(var(--radius) * 1.5); background: var(--wash) }
.desk > .row > button { background: var(--card) }
