.meanwhile {
  display: flex;
  flex-wrap: wrap;
  align-items: baseline;
  gap: 0.125rem 1rem;
  margin-bottom: 1.5rem;
  padding: 0.75rem 1rem;
  border-radius: var(--radius);
  background: var(--wash);
  color: inherit;
  text-decoration: none;
}

.meanwhile > b { color: var(--primary-text); font-size: 0.875rem }
.meanwhile > q { font: 1.0625rem/1.35 var(--font-heading); overflow-wrap: anywhere }
