.studio {
  position: relative;
  display: grid;
  grid-template: minmax(0, 1fr) / minmax(0, 1fr);
  container-type: size;
  overflow: hidden;
  border-radius: 12px;
  background: linear-gradient(#14307a, #2f6fd0 45%, #f09a8c 80%);
  box-shadow: 0 0 0 1px #ffffff28;
}

svg { width: 100%; height: 100% }

.tower { fill: #1a2c66 }
.windows { stroke: #ffdf9080; stroke-width: 6 }

.bubble path { fill: #fff }
.bubble text { fill: var(--ink); font: 700 31px var(--font-prompter); text-anchor: middle }
.bubble.stumble path { fill: var(--news-red) }
.bubble.stumble text { fill: #fff }

.lamp {
  position: absolute;
  inset: 4cqh auto auto 4cqh;
  margin: 0;
  padding: 0.15em 0.7em;
  border-radius: 3px;
  background: var(--ink);
  font-size: max(0.6rem, 3cqmin);
  font-weight: 800;
  letter-spacing: 0.12em;
}

.lamp.lit { background: var(--news-red) }

.notices { position: absolute; inset: 0 0 auto; background: var(--amber); color: var(--ink); font-size: 0.9rem; font-weight: 700; line-height: 1.25 }
.notices :global([role]) { display: flex; align-items: center; justify-content: space-between; gap: 0.8em; padding: 0.3em 0.8em }
.notices :global(button) { flex: none }
