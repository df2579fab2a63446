.ruler { width: 100%; max-width: 24rem; justify-self: center; overflow: visible }
text { font: 12px var(--font-sans); text-anchor: middle }
.tape { fill: var(--tape) }
.tick { stroke: var(--tape-ink) }
.unsafe { fill: #d9402b; opacity: 0.42 }
.warning-label { font-size: 10px; font-weight: 700; fill: #4d0d04 }
.number { fill: var(--tape-ink) }
.chosen { fill: var(--tape-ink) }
.number.is-chosen { font-weight: 700; fill: #fff }
.pointer, .exact { fill: var(--foreground) }
