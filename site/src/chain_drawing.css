.chain { display: grid; grid-template-columns: auto auto 1fr; column-gap: 0.5rem; align-items: center }
.chain small { color: var(--muted-foreground); font-size: 0.75rem }
.chain > small { grid-column: span 2; white-space: nowrap }
.date { display: grid }
.lanes, .lane-names { display: grid; grid-auto-rows: 1.75rem; gap: 0.5rem; margin-block: 1rem }
.lane-names { align-self: start; align-items: center; max-width: 11vw }
.lane-names small { overflow: hidden; text-overflow: ellipsis; white-space: nowrap; font-weight: 700; color: var(--theirs) }
.lane-names small:first-child { color: var(--mine) }
.lanes { position: relative; isolation: isolate }
.lanes:global(:has(.cutoff ~ .last_call)) { margin-bottom: 1.9rem }
