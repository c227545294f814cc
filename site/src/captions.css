.inset rect { fill: #0d1c4bdd; stroke: #fff; stroke-width: 3 }
.inset text { text-anchor: middle; dominant-baseline: central; animation: pop 0.35s cubic-bezier(0.3, 1.8, 0.6, 1) }
.globe { fill: none; stroke: #7fb0ff; stroke-width: 3; rotate: 18deg }

.lower-third {
  position: relative;
  display: grid;
  align-items: center;
  height: 3em;
  padding-inline: 4cqw;
  border-top: 0.15em solid var(--news-red);
  background: var(--paper);
  color: var(--ink);
  font-size: max(0.7rem, min(4.2cqw, 7cqh));
}

.lower-third b {
  position: absolute;
  inset: auto auto 100% 4cqw;
  padding: 0.1em 0.7em;
  background: var(--news-red);
  color: #fff;
  font-size: 0.62em;
  letter-spacing: 0.08em;
}

.headline { margin: 0; font-weight: 800; line-height: 1.15 }

mark {
  background: none;
  color: var(--news-red);
  text-decoration: underline wavy 1px;
}

.ticker { overflow: hidden; background: var(--ink); font-size: max(0.6rem, min(2.6cqw, 4cqh)); font-weight: 600 }
.ticker p { width: max-content; margin: 0; padding: 0.45em 4cqw; letter-spacing: 0.04em }
.ticker .crawl { padding-left: 100cqw; animation: crawl linear infinite; animation-delay: -3s }
.ticker span::before { content: "◆"; margin-inline: 1em; color: var(--amber) }
.ticker mark { color: var(--bad) }

@keyframes pop { from { scale: 0 } }
@keyframes crawl { to { translate: -100% 0 } }

@container (max-height: 200px) {
  .ticker { display: none }
}

@media (prefers-reduced-motion: reduce) {
  .ticker .crawl { padding-left: 0 }
}
