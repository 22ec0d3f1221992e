.parts, .parts :global(table), .parts :global(button) { font-size: inherit }
.parts :global(:is(td, th)) { height: auto; padding: 0.25em 0.7em; font-size: inherit }
.parts :global(:is(tr, button)) { height: auto; min-height: 0 }

/* An own part's name and sizes are given whole, however long they are. */
.parts :global(td:is(:nth-child(2), :nth-child(3))) { white-space: normal }
.parts :global(td:nth-child(2)) { min-width: 9em; overflow-wrap: anywhere }
.parts :global(td:nth-child(3)) { min-width: 6.2em }
