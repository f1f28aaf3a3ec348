@import "stet/look";

/* Plum ink on warm paper. The build works out the other colors, for light and dark. */
@palette { color: #86305f; gray: warm }

:root {
  --font-heading: "Iowan Old Style", "Palatino Linotype", Palatino, Georgia, "Liberation Serif", serif;
  --font-size: 15px;
  --radius: 10px;
  --background: light-dark(#fbf8f3, #191517);
}

h1 { font-size: 2rem }
h2 { font: 600 1.3rem/1.3 var(--font-heading) }
.brand { font: 600 1.125rem var(--font-heading) }
.logo { flex: none; width: 1.75rem; fill: var(--primary-text) }
.own-name { max-width: 9rem; overflow: hidden; text-overflow: ellipsis }
.person { display: inline-flex; align-items: center; gap: 0.5rem }
.tags { display: flex; flex-wrap: wrap; gap: 0.375rem; padding: 0; list-style: none }

/* A prompt is an index card, with a red rule along its top. */
.prompt {
  position: relative;
  display: grid;
  align-content: space-between;
  gap: 0.625rem;
  padding: 0.875rem 1rem 0.75rem;
  border: 1px solid var(--border);
  border-top: 2px solid color-mix(in oklab, var(--primary-text) 45%, var(--card));
  border-radius: 3px 3px var(--radius) var(--radius);
  background: var(--card);
  box-shadow: 0 1px 3px rgb(60 30 20 / 7%);
}

.prompt > p { font: 1.125rem/1.35 var(--font-heading); overflow-wrap: anywhere }
.prompt > footer { display: flex; flex-wrap: wrap; align-items: end; gap: 0.125rem }
.prompt > footer > .tags { flex: 1; min-width: 0 }

.prompt > footer > small { flex-basis: 100%; margin-top: 0.375rem }
.prompt > footer > button { position: relative; z-index: 1 }
.prompt.barred { border-top-color: var(--border); background: none; box-shadow: none }
.prompt.barred > p { color: var(--muted-foreground) }
.prompt:has(.card-tick):hover { border-color: var(--primary-text) }
.prompt:has(.card-tick :checked) { border-color: var(--primary-text); outline: 1px solid var(--primary-text) }
.card-tick { position: static; padding: 0.25rem }
.card-tick::after { content: ""; position: absolute; inset: 0; cursor: pointer }

.desk { padding: 1.25rem; border-radius: calc(var(--radius) * 1.5); background: var(--selected) }
.step-form { max-width: 34rem }

.meanwhile {
  display: flex;
  flex-wrap: wrap;
  align-items: baseline;
  gap: 0.125rem 1rem;
  padding: 0.75rem 1rem;
  border-radius: var(--radius);
  background: var(--selected);
  color: inherit;
  text-decoration: none;
}

.meanwhile > b { color: var(--primary-text); font-size: 0.875rem }
.meanwhile > q { font: 1.0625rem/1.35 var(--font-heading); overflow-wrap: anywhere }

.winner {
  display: grid;
  justify-items: center;
  gap: 0.875rem;
  padding: clamp(1.5rem, 5vw, 3rem);
  border-radius: calc(var(--radius) * 1.5);
  background: var(--selected);
  text-align: center;
}

.winner > h1 { color: var(--primary-text); font: 600 0.8125rem var(--font-sans); letter-spacing: 0.1em; text-transform: uppercase }
.winner > p { max-width: 46rem; font: clamp(1.5rem, 4vw, 2.375rem)/1.2 var(--font-heading); overflow-wrap: anywhere; text-wrap: balance }
.winner > .tags { justify-content: center }
.winner .badge { background: var(--card) }

.prompt-grid {
  display: grid;
  grid-template-columns: repeat(auto-fill, minmax(min(18rem, 100%), 1fr));
  gap: 1rem;
  padding: 0;
  list-style: none;
}

.prompt-editor { width: 34rem }
.prompt-editor textarea { min-height: 6rem; font: 1.125rem/1.35 var(--font-heading) }

.ruled-out { display: flex; flex-wrap: wrap; align-items: center; gap: 0.375rem; color: var(--muted-foreground) }

.inline-form { display: flex; flex-wrap: wrap; align-items: end; gap: 0.75rem }
.inline-form > div { flex: 1 1 14rem }

.sign-in { width: 100%; max-width: 24rem; margin-inline: auto }
.signed-out { visibility: hidden }
.sign-in-again { width: 26rem; border: 0; background: none; box-shadow: none }
.sign-in-again[open] { display: grid; gap: 1rem }
.sign-in-again > .row { order: -1 }
.sign-in-again::backdrop { background: var(--background) }
fieldset[name=code] { display: contents }
