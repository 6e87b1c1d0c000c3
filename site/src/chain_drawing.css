.chain { display: grid; grid-template-columns: auto 1fr; column-gap: 0.75rem; align-items: center }
.chain small { color: var(--muted-foreground); font-size: 0.75rem }
.date { display: grid }
.lanes { position: relative; isolation: isolate; display: grid; gap: 0.5rem; margin-block: 1rem }
.lanes:global(:has(.cutoff ~ .last_call)) { margin-bottom: 1.9rem }
