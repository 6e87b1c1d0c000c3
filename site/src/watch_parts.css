.subject { font-weight: 600; color: var(--foreground); overflow-wrap: anywhere }
.watches { display: grid; grid-template-columns: repeat(auto-fill, minmax(min(20rem, 100%), 1fr)); gap: 0.75rem; padding: 0 }
.watches li { display: grid }
.watch { display: grid; grid-template-columns: 1fr auto; align-items: start; padding: 0.75rem 0.5rem 0.75rem 1rem; overflow-wrap: anywhere }
.so-far { margin-inline-start: 0.5rem }
.expected { margin-block: 0.25rem 0 }
.verdict { margin-block: 0.125rem; row-gap: 0 }
.their-clock { flex-basis: 100%; font-size: 0.875rem }
.verdict strong { font-size: 1.125rem }
.watch :global(.cutoff-note) { grid-column: 1 / -1; margin: 0.5rem 0.5rem 0 0; font-size: 0.8125rem }
.their-exceptions { grid-column: 1 / -1; margin: 0.5rem 0.5rem 0 0; padding-top: 0.5rem; border-top: 1px solid var(--border); font-size: 0.8125rem }
.their-exceptions p { margin: 0 }
.their-exceptions dl { display: grid; grid-template-columns: 1fr; gap: 0.25rem; margin-block: 0.25rem }
.their-exceptions dl > div { display: flex; flex-wrap: wrap; align-items: baseline; column-gap: 0.75rem }
.their-exceptions dt { font-weight: 600; color: inherit }
.their-exceptions dd { margin: 0 }
.watch :global(.step-buttons) { --gap: 0.25rem; grid-column: 1 / -1; align-self: end; margin-top: 0.625rem }
