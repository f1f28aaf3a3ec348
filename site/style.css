@import "stet/look";

/* Plum ink on warm paper. The build works out the other colors, for light and dark. */
@palette { color: #86305f; gray: warm }

:root {
  --font-heading: "Iowan Old Style", "Palatino Linotype", Palatino, Georgia, "Liberation Serif", serif;
  --font-size: 15px;
  --radius: 10px;
  --background: light-dark(#fbf8f3, #191517);
}

h1 { font-size: 2rem }
h2 { font-size: 1.3rem }
.brand { font: 600 1.125rem var(--font-heading) }
.logo { flex: none; width: 1.75rem; fill: var(--primary-text) }
.own-name { max-width: 9rem; overflow: hidden; text-overflow: ellipsis }
.person { display: inline-flex; align-items: center; gap: 0.5rem }
.tags { display: flex; flex-wrap: wrap; gap: 0.375rem; padding: 0; list-style: none }

.inline-form { display: flex; flex-wrap: wrap; align-items: end; gap: 0.75rem }
.inline-form > div { flex: 1 1 14rem }

.sign-in { width: 100%; max-width: 24rem; margin-inline: auto }
.signed-out { visibility: hidden }
.sign-in-again { width: 26rem; border: 0; background: none; box-shadow: none }
.sign-in-again[open] { display: grid; gap: 1rem }
.sign-in-again > .row { order: -1 }
.sign-in-again::backdrop { background: var(--background) }
fieldset[name=code] { display: contents }
