.gauges {
  display: grid;
  grid-template-columns: 3fr 2fr 2fr;
  gap: 1px;
  container-type: inline-size;
  margin: 0;
  overflow: hidden;
  border-radius: 12px;
}

.gauges div { padding: 0.6rem min(1rem, 3cqw); background: #ffffff10 }

dt, .hint b {
  color: var(--dim);
  font-size: 0.7rem;
  font-weight: 700;
  letter-spacing: 0.12em;
  text-transform: uppercase;
}

dd { margin: 0; font: 700 min(1.9rem, 8cqw)/1.2 var(--font-prompter); transform-origin: left }
.lead { grid-column: span 2 }
.to-beat dd { color: var(--rival) }
.ahead { color: var(--good) }
.behind { color: var(--bad) }
.rising { color: var(--amber); animation: swell 0.5s }
.jolted { animation: swell 0.5s, redden 1.2s }

.hint {
  display: flex;
  align-items: center;
  justify-content: center;
  gap: 0.75rem;
  height: 2.5rem;
  margin: 0;
  border-top: 1px solid #ffffff20;
  color: var(--amber);
  font-size: clamp(0.7rem, 3.8cqw, 1.1rem);
  font-weight: 600;
}

@keyframes swell { from { scale: 1.4 } }
@keyframes redden { 0%, 50% { color: var(--bad) } }

@media (orientation: portrait), (max-width: 35rem), (max-height: 500px) {
  .gauges div {
    display: flex;
    align-items: baseline;
    justify-content: space-between;
    padding: 0.35rem min(0.6rem, 2cqw);
  }

  dt { font-size: 0.6rem; letter-spacing: 0.06em; white-space: nowrap }
  dd { font-size: min(1rem, 5cqw); transform-origin: right }
}

/* In a window that's shorter than the page, this keeps the lead in view beside the whole screen. */
@media (orientation: landscape) and (width > 35rem) {
  .gauges:has(.lead) { margin-bottom: calc(var(--page-height) - 100dvh) }
}
