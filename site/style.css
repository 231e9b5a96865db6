@import "stet/look";

@palette { color: #a3202e; gray: warm }

:root { --font-heading: Georgia, "Liberation Serif", serif; --font-size: 15px }

html, body { background: light-dark(#f6f1e7, #1c1917) }

/* Each ink is dark enough to carry a white number, and to show on a gray printout. */
.ink-0 { --ink: #a86400 }
.ink-1 { --ink: #d42a4c }
.ink-2 { --ink: #1668d9 }
.ink-3 { --ink: #1b8436 }
.ink-4 { --ink: #8a3bd6 }
.ink-5 { --ink: #cf4a00 }
.ink-6 { --ink: #00808c }
.ink-7 { --ink: #c4239a }

.app { padding: 0 1.25rem 2rem }
.masthead { display: flex; flex-wrap: wrap; align-items: center; gap: 0.5rem 2rem; padding-block: 0.6rem }
.masthead h1 { display: flex; align-items: center; gap: 0.5rem; margin: 0; font-size: 1.45rem }
.masthead h1 svg { color: var(--primary-text) }

.history { --gap: 0.25rem; margin-inline-start: auto }

.bench { display: grid; grid-template-columns: minmax(0, 1fr); gap: 0.7rem; align-content: start }
.tools p { margin: 0 }

.design { display: grid; grid-template-columns: minmax(0, 1fr); gap: 1rem }

@media (width >= 60rem) {
  .design { grid-template-columns: minmax(0, 1fr) 20rem }
}

.variant-bar { display: flex; flex-wrap: wrap; align-items: center; gap: 0.25rem 0.5rem; margin-bottom: 0.7rem; border-bottom: 1px solid var(--border) }
.variant-bar [role="tablist"] { max-width: 100%; margin: 0 0.75rem 0 0; border: 0; box-shadow: none }
[role="tabpanel"] { margin: 0; padding: 0 }
.toasts { --toasts-inset: auto auto 1rem 1rem }
