@import "stet/look";

/* The build works out the page's colors from this one. `stet doc PAGE-PARTS.look` has the other settings, and the classes. */
@palette { color: #9a2f22; gray: warm }

/* Pompeian red on paper, with a book face for headings and for the Latin. */
:root {
  --font-heading: "Iowan Old Style", "Palatino Linotype", Palatino, Georgia, "Liberation Serif", serif;
  --font-size: 1rem;
  --background: light-dark(#faf6ee, #171412);
}

h1, h2, h3 { font-family: var(--font-heading); letter-spacing: 0 }
h1 { font-size: 2.1rem }
h2 { font-size: 1.4rem }
h3 { font-size: 1.2rem }
form.card { max-width: none }
.brand { font-family: var(--font-heading); font-size: 1.2rem; color: var(--primary-text) }
nav .waiting { background: var(--primary); color: var(--primary-foreground); border-radius: 1em }
.rubric { margin: 0; color: var(--primary-text); font-size: 0.75rem; font-weight: 600; letter-spacing: 0.08em; text-transform: uppercase }
[lang=la] { font-family: var(--font-heading) }


/* A screen's main column, and a narrower one that moves below it on a small screen. */
.with-aside { display: grid; grid-template-columns: minmax(0, 1fr); gap: 1.5rem; align-items: start }
@media (width >= 60rem) { .with-aside { grid-template-columns: minmax(0, 1fr) 22rem } }

.sign-in { width: 100%; max-width: 24rem; margin-inline: auto }
.signed-out { visibility: hidden }
.sign-in-again { width: 26rem; border: 0; background: none; box-shadow: none }
.sign-in-again[open] { display: grid; gap: 1rem }
.sign-in-again > .row { order: -1 }
.sign-in-again::backdrop { background: var(--background) }
fieldset[name=code] { display: contents }
