.help { display: grid; gap: 0.5rem }
.help > * { margin: 0 }
h2 { outline: none }
.help h3, .help button { margin-top: 0.6rem }
dl { display: block }
dt { color: var(--dim) }
dd { margin: 0 0 0.5rem; color: var(--good); font: 700 0.95rem var(--font-prompter) }

/* "More below" comes to rest above the button, and not on it. */
.help + :global(.more) { margin-block: -4rem 4rem }
