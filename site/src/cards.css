.cover {
  position: absolute;
  inset: 0;
  display: flex;
  flex-direction: column;
  align-items: center;
  justify-content: center;
  gap: 3.5cqw;
  padding: 3cqw 5cqw;
  background: radial-gradient(circle at 50% 35%, #111a30, #04060b 70%);
  text-align: center;
}

h2 { margin: 0; font: 700 6cqw var(--font-prompter); text-transform: uppercase }
p { margin: 0 }
.pitch { max-width: 28em; font-size: max(0.82rem, 3.2cqw); line-height: 1.4 }
.pitch strong { color: var(--amber) }
.controls { color: var(--dim); font-size: max(0.75rem, 2.3cqw); line-height: 1.8 }
.keys { display: block }
.damage { padding: 0.4em 0.8em; background: var(--amber); color: var(--ink); font-size: max(0.9rem, 3.2cqw); font-weight: 700; line-height: 1.25 }

button { flex: none; height: 2.6em; padding-inline: 2.4em; font-size: max(1rem, 3.4cqw); font-weight: 800 }

svg { flex: 0 1 auto; width: 100%; min-height: 0 }
text { fill: var(--ink); font: 700 40px var(--font-prompter) }
.step { fill: var(--paper) }
.light-up { fill: var(--good); opacity: 0; animation: light-up 4s infinite }

.hopper { fill: var(--amber); translate: 116px 64px; animation: hop 4s infinite }
.hopper path { stroke: var(--ink); stroke-width: 3; stroke-linecap: round }

.bars {
  background: linear-gradient(
    90deg,
    #ccc 14.3%, #cc2 0 28.6%, #2cc 0 42.9%, #2b3 0 57.1%, #c2c 0 71.4%, #c22 0 85.7%, #22c 0
  );
}

.bars p { padding: 0.7em 1em; background: var(--ink); font: 700 5cqw var(--font-prompter); text-transform: uppercase }

@keyframes light-up { 0%, 16% { opacity: 1 } 24% { opacity: 0 } }

@keyframes hop {
  0%, 12% { translate: 116px 64px }
  18% { translate: 180px 40px; animation-timing-function: ease-in }
  25%, 37% { translate: 270px 128px }
  43% { translate: 430px 98px; animation-timing-function: ease-in }
  50%, 62% { translate: 506px 192px }
  68% { translate: 456px 170px; animation-timing-function: ease-in }
  75%, 88% { translate: 370px 256px; opacity: 1 }
  92% { translate: 370px 256px; opacity: 0 }
  94% { translate: 116px 30px; opacity: 0 }
}

/* A small card makes room for the notice. */
@media (max-height: 40rem) {
  @container (max-width: 22rem) {
    .cover:has(.damage) :is(svg, .keys) { display: none }
  }
}

@media (hover: none) {
  .keys { display: none }
}
