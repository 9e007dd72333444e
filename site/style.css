@import "stet/look";

@palette { color: #1d6068; gray: warm }

:root {
  --ink: #17353a;
  --rule: #ddd3bf;
  --sheet: #fffcf5;
  --pale-red: #f9dcd3;
  --dark-red: #7a2412;
  --font-heading: "Iowan Old Style", Palatino, Georgia, "Liberation Serif", serif;
}

/* The clues are about color, so `only` asks a browser not to darken the page by force. */
:root, .light { color-scheme: only light }

html, body { background: #f9f5ea }

/* Nor may high contrast recolor a petal. */
.paper-pink, .paper-white, .paper-gold { forced-color-adjust: none }

/* On a device that's set to light, Chromium darkens the page whatever it asks, and --canvas is then
   black. It leaves light on dark alone, so petals are painted in negative and turned back. */
@property --canvas { syntax: "<color>"; inherits: true; initial-value: white }
main { --canvas: light-dark(white, black) }

@container style(--canvas: black) {
  main .leaf.known { position: relative }
  main .leaf.known::before { content: ""; position: absolute; inset: 0; border-radius: inherit }
  main .leaf.known::before, main .petal-chip {
    background: rgb(from var(--paper) calc(255 - r) calc(255 - g) calc(255 - b));
    color: rgb(from var(--ink) calc(255 - r) calc(255 - g) calc(255 - b));
    border-color: rgb(from var(--edge) calc(255 - r) calc(255 - g) calc(255 - b));
    filter: invert(1);
  }
}

.paper-pink { --paper: #f59ab8; --edge: #b83a6b }
.paper-white { --paper: #ffffff; --edge: #5f7487 }
.paper-gold { --paper: #f6c84c; --edge: #9a6a08 }

main {
  display: grid;
  grid-template-columns: minmax(0, 10fr) minmax(0, 10fr) minmax(0, 9.5fr);
  gap: 1rem 1.75rem;
  align-items: start;
  max-width: 92rem;
  margin-inline: auto;
  padding: 1rem 1.75rem 2rem;
  background: none;
  color: var(--ink);
}
main > section { display: grid; gap: 0.6rem; grid-template-columns: minmax(0, 1fr) }

h2, p, table { margin: 0 }
h1 { font-size: 1.9rem; font-weight: 500 }
h2 { font-family: var(--font-heading); font-size: 1.3rem; font-weight: 600 }

.masthead { grid-column: 1 / -1; display: flex; flex-wrap: wrap; gap: 0.5rem 1rem; align-items: center }
.masthead hgroup { margin-inline-end: auto }

.help h2 { outline: none }
.help li, .help h2 + p, .help ol + p { margin-block-start: 0.6rem }

@media (width < 66rem) {
  main { grid-template-columns: repeat(2, minmax(0, 1fr)) }
}

@media (width < 44rem) {
  main { grid-template-columns: minmax(0, 1fr); padding-inline: 0.75rem }
  .masthead { column-gap: 0.25rem }
  .masthead hgroup { flex: 1 1 60% }
  .masthead h1 { font-size: 1.35rem }
  .masthead > div { order: 1 }
}

/* Refusals. A refused mark is in the note, and a refused strike is in the side view's caption too.
   Either stays on the screen, even if its own place is further down, and over all but toasts. */
.refusal { position: sticky; bottom: 0; z-index: 2; background: var(--pale-red); color: var(--dark-red) }
.note.refusal { min-height: 0 }
.caption.refusal { border-radius: 0.6rem; box-shadow: 0 0 0 1px }

@media (width < 66rem) {
  /* Toasts have no column to themselves here, so they take the top of the screen, and a refusal
     takes the foot. The side view keeps its height meanwhile, so that the table doesn't move. */
  .toasts { --toasts-inset: 1rem 1rem auto auto }
  main:has(.toast) .refusal { position: fixed; inset-inline: 0.75rem }
  main:has(.toast) .side-view:has(.refusal)::after { content: ""; height: var(--caption-height) }
}
