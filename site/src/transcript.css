.sheet {
  position: absolute;
  inset: 0;
  display: grid;
  grid-template: auto minmax(0, 1fr) auto / minmax(0, 1fr);
  gap: 3cqw;
  padding: 4cqw 5cqw;
  outline: none;
  background: var(--paper);
  color: var(--ink);
}

.sheet > * { animation: feed 0.4s ease-out }

header { display: grid; grid-template-columns: 1fr auto; align-items: center; padding-bottom: 2cqw; border-bottom: 3px double var(--ink) }
h2 { margin: 0; font-size: 5.4cqw; font-style: italic; font-weight: 900; text-transform: uppercase }
header p { margin: 0; color: #565c6e; font-size: max(0.75rem, 2.5cqw) }
.tally { grid-column: 1 }
.record { grid-area: 1 / 2 / 3; line-height: 1.25; text-align: right }
.record b { display: block }
.record.broken { padding: 0.3em 0.6em; background: var(--amber); color: var(--ink); text-align: center; rotate: 3deg }

header .verdict {
  grid-column: 1 / -1;
  margin-top: 1.5cqw;
  padding: 0.15em 0.4em;
  background: var(--amber);
  color: var(--ink);
  font-size: max(0.85rem, 4cqw);
  font-weight: 800;
  text-align: center;
}

header .won { background: var(--good) }
header .lost { background: var(--ink); color: var(--paper) }

.stories { overflow-y: auto; font: 700 max(0.85rem, 3.2cqw) / 1.35 var(--font-prompter) }
.stories p { margin: 0 0 0.7em; padding-left: 0.7em; border-left: 3px solid var(--news-red) }
.stories p:last-of-type { margin-bottom: 0.2em }
.stories em { font-weight: 400 }

.theirs { margin-top: 0.9em; padding-top: 0.6em; border-top: 1px solid #565c6e; color: #1d4a9e }
.theirs h3 { margin: 0 0 0.5em; color: inherit; font: 800 1em var(--font-sans) }
.theirs small { color: #565c6e; font-size: max(0.75rem, 2.5cqw); font-weight: 400; white-space: nowrap }
.theirs p { border-color: currentcolor }

footer { position: relative; display: grid; grid-template-columns: repeat(3, 1fr); gap: 1.5cqw }
button { height: 2.7em; padding-inline: 0.3em; font-size: max(0.75rem, 2.6cqw); font-weight: 600; white-space: nowrap }
.next-run { display: flex; flex-wrap: wrap; grid-column: 1 / -1; gap: inherit }
.next-run button { flex: auto }
.primary { font-weight: 800 }

@keyframes feed { from { translate: 0 1rem; opacity: 0 } }

@container (max-width: 20rem) {
  button :global(svg) { display: none }
}
