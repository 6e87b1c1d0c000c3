/* A data table ends a long line with an ellipsis, which would hide part of a name or a zone. */
.confirmations :global(td) { white-space: normal; overflow-wrap: anywhere }
