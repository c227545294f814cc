.help { display: grid; gap: 0.5rem }
.help > * { margin: 0 }
h2 { outline: none }
.help h3, .help button { margin-top: 0.6rem }
dl { display: block }
dt { color: var(--dim) }
dd { margin: 0 0 0.5rem; color: var(--good); font: 700 0.95rem var(--font-prompter) }

/* "More below" comes to rest above the button, and not on it. It's lifted by the button's height,
   which is 2.75rem on a touch screen, and the 1.1rem above that, rounded up. The bottom margin
   gives that room back, so the help is as long with the sign as without. */
.help + :global(.more) { --button-room: 4rem; margin-block: calc(-1 * var(--button-room)) var(--button-room) }
