.compare { display: grid; grid-template-columns: minmax(0, 1fr); gap: 1.25rem; margin-top: 0.5rem }
.gallery { display: grid; grid-template-columns: repeat(auto-fit, minmax(min(100%, 32rem), 1fr)); gap: 1.25rem }
.strip-card { align-self: start; overflow: hidden; border: 1px solid var(--border); border-radius: 12px; background: var(--card) }
.strip-card svg { display: block; width: 100%; border-bottom: 4px solid #a3202e }
.strip-card footer { padding: 0.5rem 0.8rem }
.empty { align-content: center; justify-content: center; border: 2px dashed var(--border); border-radius: 12px }

.rate { display: inline-block; min-width: 5.6rem; font-weight: 600; font-variant-numeric: tabular-nums }
.rate.unused { color: var(--muted-foreground); font-weight: normal }
small { display: inline }
