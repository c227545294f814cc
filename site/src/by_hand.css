.by-hand { display: grid; gap: 0.75rem }
h2 { margin: 0 }
textarea { max-height: 40dvh; font-family: var(--font-prompter) }
