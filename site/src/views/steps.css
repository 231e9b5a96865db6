.steps {
  display: flex;
  flex-direction: column;
  max-height: 85dvh;
  overflow: hidden auto;
  border: 1px solid var(--border);
  border-radius: 12px;
  background: var(--card);
}

@media (width >= 60rem) {
  .steps { position: sticky; top: 0.75rem; height: calc(100dvh - 7.6rem); max-height: 60rem }
}

header { display: flex; flex: none; align-items: center; justify-content: space-between; height: 3rem; padding-inline: 0.9rem }
h2 { margin: 0; font-size: 1.15rem }

.step-list { position: relative; flex: 1; min-height: 5rem; overflow-y: auto; padding: 0 0.4rem 0.4rem; outline: 0 }
.step-list :global(ul) { gap: 0 }
.step-list :global(li) { gap: 0; padding: 0; border: 0 }
.hint { margin: 0; padding: 0.6rem 0.9rem; border-top: 1px solid var(--border); font-size: 0.85rem }

/* A phone on its side has no room for both the list and the selected step, so the page scrolls. */
@media (width < 60rem) and (height < 36rem) {
  .steps { max-height: none }
  .step-list { flex: none; max-height: 50dvh }
}

.stage h3 { margin: 0.15rem 0; font-size: 0.9rem }
.stage + .stage { margin-top: 0.5rem }
.stage-heading { width: 100%; padding: 0.3rem 0.6rem; border-radius: 8px; background: var(--muted); font-weight: 600; text-align: start; white-space: normal; overflow-wrap: anywhere }
.stage-heading[aria-pressed="true"] { background: var(--primary); color: var(--primary-foreground) }

/* This gives an empty stage somewhere to drop a step. */
.stage :global(ul:not(:has(li))::after) { content: "No steps yet"; display: block; padding: 0.5rem 0.6rem; color: var(--muted-foreground); font-size: 0.85rem }

.step {
  display: grid;
  flex: 1;
  grid-template-columns: 1.5rem minmax(0, 1fr) auto;
  gap: 0 0.55rem;
  align-items: center;
  width: 100%;
  padding: 0.28rem 0.5rem;
  border-radius: 8px;
  text-align: start;
}

.step:hover { background: color-mix(in srgb, var(--ink) 8%, transparent) }
.step[aria-pressed="true"] { background: color-mix(in srgb, var(--ink) 18%, transparent) }

.ordinal { display: grid; place-items: center; height: 1.5rem; border: 2px solid var(--ink); font-size: 0.75rem; font-weight: bold; line-height: 1 }
.tune .ordinal { border-radius: 50%; background: var(--ink); color: #fff }
.headline { font-weight: 600; font-variant-numeric: tabular-nums }
.remind .headline { color: var(--muted-foreground); font-weight: normal }
.wording, .flag, .remark { grid-column: 2 / -1; font-size: 0.85rem; overflow-wrap: anywhere }
.wording { color: var(--muted-foreground); font-style: italic }
.remark { color: var(--muted-foreground) }
.flag { display: flex; align-items: center; gap: 0.3rem; color: light-dark(#a3140f, #ff9a90); font-weight: 600 }
