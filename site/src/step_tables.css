/* A data table keeps each cell to one line, which would push the answers off a phone's screen. */
.steps :global(table) { min-width: 0 }
.steps :global(td) { white-space: normal }
.steps .badge { margin-inline: 0 }

@media (max-width: 40rem) {
  .steps :global(:is(th, td)) { padding-inline: 0 0.625rem; vertical-align: baseline }
  .steps :global(:is(th, td):first-child) { width: 4.5rem; min-width: 0; text-align: start }
  .steps :global(:is(th, td):last-child) { padding-inline-end: 0 }
}
