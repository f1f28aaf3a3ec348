.welcome {
  display: flex;
  flex-wrap: wrap;
  align-content: center;
  align-items: center;
  justify-content: center;
  gap: 2.5rem 5rem;
  min-height: 100dvh;
  padding: 2rem 1.25rem;
}

.welcome > .stack { max-width: 28rem }
.welcome > :global(.sign-in) { margin-inline: 0 }
.welcome :global(.logo) { width: 5rem }
h1 { font-size: clamp(2rem, 6vw, 2.75rem); line-height: 1.1 }
p { font-size: 1.125rem }
ol { display: grid; gap: 0.25rem; padding: 0; list-style: none; font-size: 1.0625rem }
li { display: flex; align-items: center; gap: 1rem }
b { width: 1.25rem; color: var(--primary-text); font: 2rem var(--font-heading) }
