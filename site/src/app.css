/* A window that's too short for the game scrolls, and doesn't squeeze it any further. */
.page {
  --page-height: max(100dvh, 18.75rem);
  --gutter: clamp(0.4rem, 2vmin, 1.25rem);
  display: grid;
  grid-template: minmax(0, 1fr) / minmax(0, 1fr);
  align-items: center;
  height: var(--page-height);
  padding: var(--gutter);
  background: radial-gradient(ellipse at 25% 10%, #1b2a55, #0b1020 70%);
  color: var(--paper);
}

/* The prompter is as large as the window allows, and the studio gets the room that's left. */
main {
  --prompter-width: min(52vw, 100vw - 19rem, var(--page-height) - 2.5rem - var(--gutter), 56rem);
  display: grid;
  grid-template-columns: minmax(0, calc(var(--prompter-width) * 1.1)) var(--prompter-width);
  grid-template-rows: min-content minmax(0, 1fr) min-content;
  place-content: center;
  gap: var(--gutter);
}

header {
  display: flex;
  align-items: center;
  justify-content: space-between;
  container-type: inline-size;
}

h1 {
  display: grid;
  justify-items: start;
  margin: 0;
  font-size: clamp(1.2rem, min(8.5cqw, 12.5cqw - 1rem, 6vh), 3.2rem);
  font-style: italic;
  font-weight: 900;
  line-height: 1.15;
  text-transform: uppercase;
}

h1 span { padding: 0.1em 0.6em; background: var(--paper); color: var(--ink); font-size: 0.5em; letter-spacing: 0.06em }
h1 b { padding: 0 0.3em; background: var(--news-red); color: #fff; font-weight: inherit }

.prompter {
  position: relative;
  grid-area: 1 / 2 / 4;
  align-self: center;
  container-type: inline-size;
  overflow: hidden;
  padding-inline: var(--gutter);
  border-radius: 12px;
  background: #04060b;
  box-shadow: 0 0 0 1px #ffffff28;
}

/* The screen gives the prompter its size, even while a card covers it. */
.covered { visibility: hidden }

@media (orientation: portrait), (max-width: 35rem) {
  .page { --page-height: max(100dvh, 28rem) }

  /* In a short window only the screen gets narrower, since the cards and gauges need their room. */
  main {
    --screen-width: max(13rem, var(--page-height) - 17.5rem - 2 * var(--gutter));
    grid-template-columns: min(100%, max(22rem, min(100dvh - 17.5rem, 60dvh)));
    grid-template-rows: min-content minmax(0, 22rem) min-content min-content;
    height: 100%;
  }

  h1 { font-size: clamp(1.1rem, 5.5cqw, 2rem) }
  .prompter { grid-area: auto }
}
