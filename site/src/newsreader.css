path { stroke-linecap: round; stroke-linejoin: round }

.hair { fill: #4a2a24 }
.back-hair { fill: #2f1917 }
.shine { fill: none; stroke: #744538; stroke-width: 5 }
.stray { fill: none; stroke: #744538; stroke-width: 4 }
.skin { fill: #dfa277 }
.neck { fill: #c4865e }
.nose { fill: none; stroke: #b0704b; stroke-width: 2.5 }
.cheek { fill: #e8584f; opacity: 0.25; transition: opacity 0.3s }
.brows { fill: none; stroke: #2f1917; stroke-width: 4; transition: d 0.15s }
.glasses { fill: none; stroke: #1b1630; stroke-width: 3 }
.earring { fill: var(--amber) }
.jacket { fill: #f0b429 }
.lapel { fill: #d4930f }
.seam { stroke: #d4930f; stroke-width: 3 }
.blouse { fill: var(--paper) }
.pearls { fill: none; stroke: #fff; stroke-width: 6.5; stroke-dasharray: 0 7.9 }
.sweat { fill: #bfe8ff; animation: drip 1.2s ease-in infinite }

.eye { animation: blink 4.5s infinite }
.eye ellipse { fill: #fff }
.eye circle { fill: #24140f; transition: translate 0.15s, scale 0.15s }

.mouth { fill: #fff; stroke: #b3202f; stroke-width: 3.5; transform-origin: 0 32px }
.talking .mouth, .panicked .mouth { fill: #4d0d17 }
.talking .mouth { animation: talk 0.13s alternate infinite }

.head { transform-origin: 0 50px; transition: rotate 0.2s }
.pleased .head { rotate: 4deg }
.stumbling .head { rotate: -7deg; animation: tremble 0.08s alternate 6 }
.panicked .head { animation: tremble 0.09s alternate infinite }
.stumbling .cheek, .mortified .cheek { opacity: 0.75 }
.stumbling .eye ellipse, .panicked .eye ellipse { scale: 1.15 1.45 }
.stumbling .eye circle, .panicked .eye circle { scale: 0.65 }
.worried .eye circle { translate: 0 -3px }
.mortified .eye circle { translate: 5px 0 }

@keyframes blink { 0%, 96%, 100% { scale: 1 } 98% { scale: 1 0.1 } }
@keyframes talk { to { scale: 0.75 1.5 } }
@keyframes tremble { from { translate: -1px 0 } to { translate: 1px 0 } }
@keyframes drip { to { translate: 3px 26px; opacity: 0 } }
