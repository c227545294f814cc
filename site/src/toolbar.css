.tools { display: flex }
button { width: 2.5rem; height: 2.5rem }
button:enabled { color: var(--paper) }
button :global(svg) { width: 1.3rem; height: 1.3rem }
