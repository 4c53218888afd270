form { max-width: 40rem }
.client-and-year { display: grid; grid-template-columns: 1fr 7rem; gap: 1rem }
.team { display: grid; gap: 0.375rem }
.teammate { min-width: 0; padding-block: 0.25rem; line-height: 1.3; white-space: normal; overflow-wrap: anywhere }
.teammate > small { display: block }

/* The list hangs from the field, so that has to be as tall as the chips beside it. */
.team :global(.multi-select input) { align-self: stretch; height: auto }
