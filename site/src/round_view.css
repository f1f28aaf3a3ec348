.winner {
  display: grid;
  justify-items: center;
  gap: 0.875rem;
  padding: clamp(1.5rem, 5vw, 3rem);
  border-radius: calc(var(--radius) * 1.5);
  background: var(--wash);
  text-align: center;
}

.winner > h1 { color: var(--primary-text); font: 600 0.8125rem var(--font-sans); letter-spacing: 0.1em; text-transform: uppercase }
.winner > p { margin: 0; max-width: 46rem; font: clamp(1.5rem, 4vw, 2.375rem)/1.2 var(--font-heading); overflow-wrap: anywhere; text-wrap: balance }
.winner > :global(.tags) { justify-content: center }
.winner :global(.badge) { background: var(--card) }

.reading { display: flex; align-items: center; gap: 0.375rem; color: var(--muted-foreground) }
.reading > :global(svg) { flex: none }
.ruled-out { display: flex; flex-wrap: wrap; align-items: center; gap: 0.375rem; color: var(--muted-foreground) }
