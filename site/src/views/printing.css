@media screen {
  .printing { display: grid; grid-template-columns: minmax(0, 1fr); gap: 1.25rem; align-items: start }
  .choices { --gap: 0.8rem }
  .choices :is(h2, p, ol) { margin: 0 }
  select { width: 100%; min-width: 0 }
  ol { padding-inline-start: 1.2rem; font-size: 0.9rem }

  .sheets { display: grid; grid-template-columns: repeat(auto-fit, minmax(min(100%, 42rem), 1fr)); gap: 1.25rem }
  .gray { filter: grayscale(1) }
  .leaf { display: grid; place-items: center; max-width: 75rem; aspect-ratio: var(--shape); background: #fff; box-shadow: 0 2px 12px #0003 }
  .leaf > :global(svg) { width: calc(100% * var(--share)); height: auto }
}

@media screen and (width >= 60rem) {
  .printing { grid-template-columns: 19rem minmax(0, 1fr) }
  .choices { position: sticky; top: 0.75rem; max-height: calc(100dvh - 1.5rem); overflow-y: auto }
}

@media print {
  .choices { display: none }
  .leaf { break-inside: avoid }
  .leaf + .leaf { break-before: page }
  .leaf > :global(svg) { display: block; max-width: none; margin: 3mm auto 0 }
}
