@import "stet/look";

@palette { color: #a3202e; gray: warm }

:root { --font-heading: Georgia, "Liberation Serif", serif; --font-size: 15px }

html, body { background: light-dark(#f6f1e7, #1c1917) }

/* Each ink is dark enough to carry a white number, and to show on a gray printout. */
.ink-0 { --ink: #a86400 }
.ink-1 { --ink: #d42a4c }
.ink-2 { --ink: #1668d9 }
.ink-3 { --ink: #1b8436 }
.ink-4 { --ink: #8a3bd6 }
.ink-5 { --ink: #cf4a00 }
.ink-6 { --ink: #00808c }
.ink-7 { --ink: #c4239a }

.app { padding: 0 1.25rem 2rem }
.masthead { display: flex; flex-wrap: wrap; align-items: center; gap: 0.5rem 2rem; padding-block: 0.6rem }
.masthead h1 { display: flex; align-items: center; gap: 0.5rem; margin: 0; font-size: 1.45rem }
.masthead h1 svg { color: var(--primary-text) }

.history { --gap: 0.25rem; margin-inline-start: auto }

.bench { display: grid; grid-template-columns: minmax(0, 1fr); gap: 0.7rem; align-content: start }

/* Every prompt takes the same room, so the keys don't move between the two clicks of a pair. */
.tools p { flex: 1 1 28rem; margin: 0 }

.design { display: grid; grid-template-columns: minmax(0, 1fr); gap: 1rem }

/* This leaves room for the selected step, which is fixed to the bottom of a narrow screen. */
@media (width < 60rem) and (height >= 44rem) {
  .design:has(.inspector) { padding-bottom: 16rem }
}

@media (width >= 60rem) {
  .design { grid-template-columns: minmax(0, 1fr) 20rem }
}

.variant-bar { display: flex; flex-wrap: wrap; align-items: center; gap: 0.25rem 0.5rem; margin-bottom: 0.7rem; border-bottom: 1px solid var(--border) }
.variant-bar [role="tablist"] { max-width: 100%; margin: 0 0.75rem 0 0; border: 0; box-shadow: none }
[role="tabpanel"] { margin: 0; padding: 0 }

/* A variant's name may be one long word. */
dialog h2 { overflow-wrap: anywhere }

/* Lower down, a toast would cover the field that it's about, or the selected step. */
.toasts { --toasts-inset: 3.4rem 1rem auto auto }

.masthead [role="tablist"] { gap: 0.2rem; margin: 0; border: 0; box-shadow: none }
.masthead [role="tab"] { min-height: 2.1rem; margin: 0; padding: 0 1rem; border: 0; border-radius: 2rem; box-shadow: none; font-weight: 600 }
.masthead [role="tab"][aria-selected="true"] { background: var(--primary); color: var(--primary-foreground) }

.tagline { margin: 0; font-family: var(--font-heading); font-size: 1.05rem; font-style: italic }

@media (width < 72rem) {
  .tagline { display: none }
}

@media screen and (width < 40rem) {
  .app { padding-inline: 0.6rem }
  .masthead { column-gap: 0 }
  .masthead h1 { font-size: 1.2rem }
  .masthead [role="tablist"] { order: 1; width: 100% }
  .masthead [role="tab"] { flex: 1; justify-content: center }
  .variant-bar { column-gap: 0 }
  .variant-bar [role="tablist"] { order: 1; width: 100%; margin: 0 }
  .tools p { width: 100%; min-height: 2lh }
}

@media (width < 28rem) {
  .tools svg { display: none }
}

/* These margins are narrower than the sheets' own, so a browser never has to shrink one to fit. */
@page { margin: 8mm }
@page a4 { size: A4 landscape }
@page letter { size: letter landscape }
@page legal { size: legal landscape }
@page a3 { size: A3 landscape }

:root:has(.paper-a4) { page: a4 }
:root:has(.paper-letter) { page: letter }
:root:has(.paper-legal) { page: legal }
:root:has(.paper-a3) { page: a3 }

@media screen {
  .print-only { display: none }
}

@media print {
  html, body { background: none }
  body, main, .app { margin: 0; padding: 0 }
  .masthead, .variant-bar, .screen-only, .alert, .toasts, dialog { display: none }
}
