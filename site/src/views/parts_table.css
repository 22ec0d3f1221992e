.parts, .parts :global(table), .parts :global(button) { font-size: inherit }
.parts :global(:is(td, th)) { height: auto; padding: 0.25em 0.7em; font-size: inherit }
.parts :global(:is(tr, button)) { height: auto; min-height: 0 }
