.board ul { margin: 0; padding: 0 }
.board small { color: var(--muted-foreground); font-size: 0.8125rem }
.board li, .heading { display: grid; grid-template: "person hours fit" / 14rem 1fr 11.5rem; gap: 0.5rem 1.25rem; align-items: center }
.board li { padding-block: 0.625rem; border-top: 1px solid var(--border) }
.board li:first-child { padding-top: 1.125rem }
.heading { padding-bottom: 0.25rem }

.person { grid-area: person; display: flex; gap: 0.75rem; align-items: center; overflow-wrap: anywhere }
.person > div, .fit > div { display: grid; line-height: 1.35 }
.hours { grid-area: hours; display: grid; gap: 0.25rem }

.fit { grid-area: fit }
a.fit { display: flex; gap: 0.25rem; justify-content: space-between; align-items: center; padding: 0.5rem 0.5rem 0.5rem 0.75rem; border: 1px solid var(--border); border-radius: var(--radius); text-decoration: none }
a.fit:hover { border-color: var(--primary); background: var(--track) }

@media (max-width: 52rem) {
  .board li { grid-template: "person fit" "hours hours" / 1fr auto }
  .board li:first-child .hours { margin-top: 0.625rem } /* This is room for the "Now" label. */
  .heading { grid-template: "hours" / 1fr }
  .heading .fit, .person :global(.avatar) { display: none }
}
