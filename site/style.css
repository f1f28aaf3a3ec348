@import "stet/look";

/* Plum ink on warm paper. The build works out the other colors, for light and dark. */
@palette { color: #86305f; gray: warm }

:root {
  --font-heading: "Iowan Old Style", "Palatino Linotype", Palatino, Georgia, "Liberation Serif", serif;
  --font-size: 15px;
  --radius: 10px;
  --background: light-dark(#fbf8f3, #191517);
  --wash: light-dark(#f4e7e6, #2b1e25);
}

h1 { font-size: 2rem }
h2 { font: 600 1.3rem/1.3 var(--font-heading) }
main.flow > section { border-top: 1px solid var(--border) }
.person .avatar { width: 1.75rem; height: 1.75rem }
.person { display: inline-flex; align-items: center; gap: 0.5rem }
.tags { display: flex; flex-wrap: wrap; gap: 0.375rem; padding: 0; list-style: none }

/* A theme may be wider than whatever shows it, and may have no spaces to break at. */
.tags > *, [role=option] { max-width: 100%; height: auto; white-space: normal }
.tags, .prompt, .toast, [role=option], [role=alert] { overflow-wrap: anywhere }

/* On a phone a table's rows are cards, where an address is too long to share a line. */
td.own-line { flex-basis: 100% }

/* A prompt is an index card, with a colored rule along its top. */
.prompt {
  position: relative;
  display: grid;
  align-content: space-between;
  gap: 0.625rem;
  padding: 0.875rem 1rem 0.75rem;
  border: 1px solid var(--border);
  border-top: 2px solid color-mix(in oklab, var(--primary-text) 45%, var(--card));
  border-radius: 3px 3px var(--radius) var(--radius);
  background: var(--card);
  box-shadow: 0 1px 3px rgb(60 30 20 / 7%);
}

.prompt > p { margin: 0; font: 1.125rem/1.35 var(--font-heading) }
.prompt > footer { display: flex; flex-wrap: wrap; align-items: end; gap: 0.125rem }
.prompt > footer > .tags { flex: 1; min-width: 0 }
.prompt > footer > small { flex-basis: 100%; margin-top: 0.375rem }
.prompt > footer > button { position: relative; z-index: 1 }
.prompt.barred { border-top-color: var(--border); background: none; box-shadow: none }
.prompt.barred > p { color: var(--muted-foreground) }
.prompt:has(.card-tick):hover { border-color: var(--primary-text) }
.prompt:has(.card-tick :checked) { border-color: var(--primary-text); outline: 1px solid var(--primary-text) }

.prompt-grid {
  display: grid;
  grid-template-columns: repeat(auto-fill, minmax(min(18rem, 100%), 1fr));
  gap: 1rem;
  padding: 0;
  list-style: none;
}

.inline-form { display: flex; max-width: 52rem; flex-wrap: wrap; align-items: end; gap: 0.75rem }
.inline-form > div { flex: 1 1 12rem }
.inline-form > button { align-self: end }

.sign-in { width: 100%; max-width: 24rem; margin-inline: auto }
.signed-out { visibility: hidden }
.sign-in-again { width: 26rem; border: 0; background: none; box-shadow: none }
.sign-in-again[open] { display: grid; gap: 1rem }
.sign-in-again > .row { order: -1 }
.sign-in-again::backdrop { background: var(--background) }
fieldset[name=code] { display: contents }
