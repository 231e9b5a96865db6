.stage-bar { --gap: 0.25rem; flex: none; padding: 0 0.4rem 0.25rem; border-bottom: 1px solid var(--border) }
