.inspector {
  display: grid;
  gap: 0.45rem;
  padding: 0.45rem 0.7rem;
  border-top: 3px solid var(--ink);
  background: color-mix(in srgb, var(--ink) 7%, var(--card));
}

.row { --gap: 0.1rem; flex-wrap: nowrap }
h3 { flex: 1; margin: 0; font-size: 1.05rem }
.inspector :global(input) { width: 100% }

.partials { margin: -0.4rem 0 0; color: var(--muted-foreground); font-size: 0.85rem }
.pulse { display: grid; grid-template-columns: 5.6rem minmax(0, 1fr); gap: 0.5rem; align-items: center }
.listen { border-color: transparent; background: var(--ink); color: #fff }
.swell { width: 100%; height: 2rem; fill: color-mix(in srgb, var(--ink) 45%, var(--card)) }
.heard { fill: var(--ink); animation: sweep linear }

@keyframes sweep {
  from { clip-path: inset(0 100% 0 0) }
  to { clip-path: inset(0) }
}

/* The list is far below the keys on a narrow screen, so this stays in reach. */
@media (width < 60rem) and (height >= 44rem) {
  .inspector { position: fixed; inset: auto 0 0; z-index: 5; box-shadow: 0 -4px 16px #0003 }
}
