.funnel { display: grid; grid-template: auto 1fr / repeat(3, minmax(0, 1fr)); gap: 1rem 2rem; margin-block: 1.75rem }
section { display: grid; grid-row: span 2; grid-template-rows: subgrid; min-width: 0 }

/* Each column's cards are centered, which is what makes the three a funnel. */
.cards { display: grid; align-content: center; gap: 0.875rem }
ul { display: grid; gap: 0.625rem; padding: 0; list-style: none }
.slot { height: 4.25rem; border: 1.5px dashed color-mix(in oklab, var(--input) 45%, transparent); border-radius: var(--radius) }
[aria-current] .slot { border-color: color-mix(in oklab, var(--primary-text) 40%, transparent) }
.stage-pick .slot { height: 8rem }

.dropped, .flagged { border-top-color: var(--border); background: none; box-shadow: none }
.dropped > :global(p), .flagged > :global(p) { color: var(--muted-foreground); text-decoration: line-through 1px }
.flagged { border-style: dashed }
.flag { display: flex; align-items: center; gap: 0.375rem; font-weight: 600 }
.flag > :global(svg) { flex: none }

.stage-pick :global(.prompt) { padding: 1.25rem; border-color: var(--primary-text); background: var(--wash) }
.stage-pick :global(.badge) { background: var(--card) }
.stage-pick :global(.prompt > p) { font-size: 1.375rem }

blockquote { margin: 0; padding: 0 1rem; border: 0; font: italic 1rem/1.4 var(--font-heading); overflow-wrap: anywhere; white-space: pre-line }
cite { display: block; color: var(--muted-foreground); font: 0.8125rem/1.8 var(--font-sans) }

@media (width < 56rem) {
  .funnel { grid-template: none / minmax(0, 1fr); gap: 1.75rem }
  section { grid-row: auto; grid-template-rows: none; gap: 0.75rem }

  /* In one column, these would only stand between a member and the cards that they've come for. */
  .unstarted, .slot, .picking .stage-offer ul { display: none }
}
