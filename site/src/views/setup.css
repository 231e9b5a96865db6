.setup { display: grid; gap: 0.6rem; padding: 0.7rem 1rem; border: 1px solid var(--border); border-radius: 12px; background: var(--card) }
.settings { display: flex; flex-wrap: wrap; justify-content: space-between; gap: 0.8rem 1.5rem }

fieldset { display: grid; grid-template-columns: repeat(3, auto); align-content: start; align-items: center; gap: 0.25rem 0.35rem; min-width: 0; margin: 0; padding: 0; border: 0 }
fieldset :global(input) { width: 5.4rem }
fieldset small { grid-column: 1 / -1 }
legend { margin-bottom: 0.25rem; padding: 0; font-weight: 600 }
select { min-width: 0 }
small { color: var(--muted-foreground) }

.offsets { display: grid; grid-template-columns: repeat(auto-fit, minmax(4rem, 1fr)); gap: 0.35rem }
.offset { gap: 0.1rem; text-align: center }
.offset :global(input) { width: 100%; min-width: 0; padding-inline: 0.2rem; text-align: center }
.offset :global(input:read-only) { border-color: transparent; background: var(--muted) }
