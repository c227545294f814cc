.screen {
  display: block;
  width: min(100%, var(--screen-width, 100%));
  margin-inline: auto;
  overflow: visible;
  clip-path: inset(0 -5%);
  background: radial-gradient(circle at 50% 55%, #0d1424, #04060b 65%);
  cursor: crosshair;
  touch-action: none;
  user-select: none;
  -webkit-user-select: none;
}

text {
  font: 700 26.5px var(--font-prompter);
  text-rendering: geometricPrecision;
}

.direction { fill: var(--dim); font-size: 22px; font-weight: 400; text-anchor: middle }
.cue-mark { fill: var(--paper) }

/* The pointer passes through the letters, so that a test can feel for the slab that's under them. */
.word text, .read text { pointer-events: none }

.word rect { fill: #28324b }
.word text { fill: #c3cce0 }
.next .word rect { fill: var(--paper) }
.next .suggested rect { fill: var(--good) }
.next .word text { fill: var(--ink) }

.read { fill: var(--good) }
.read.stumble { fill: var(--bad) }
.read.stumble:not(.underfoot) text { text-decoration: line-through }
.read.underfoot text { fill: var(--ink) }
.trail { fill: none; stroke: #5fe0a580; stroke-width: 2.5; stroke-dasharray: 0 7; stroke-linecap: round }

.rival { fill: var(--rival); pointer-events: none }

/* A mark is dark inside, so that the cursor stands out in front of it. */
.rival .mark { fill: #1d56c0; stroke: var(--rival); stroke-width: 1.6; stroke-linejoin: round }
.rival .label { font-size: 24px }
.rival.stumble .passed text { text-decoration: line-through }

.award { fill: var(--amber); font-size: 18px; text-anchor: middle; animation: rise 1s ease-in forwards }
.award.stumble { fill: var(--bad) }

.aim, .cursor rect { fill: var(--amber) }
.cursor path { stroke: var(--ink); stroke-width: 2.2; stroke-linecap: round }
.cursor .figure { animation: land 0.2s ease-out }
.cursor.airborne .figure { animation: none; scale: 1 1.15 }
.cursor.airborne path { translate: 0 3px }

@keyframes land { from { scale: 1 0.5 } }
@keyframes rise { to { translate: 0 -10px; fill-opacity: 0 } }
