.strip { --verdict: #a82a1a }
.strip.fits { --verdict: #1c6b3f }
.strip.untested { --verdict: var(--ink) }
.strip + .strip { padding-top: 8px; border-top: 1px solid var(--border) }

.line { display: flex; justify-content: space-between; gap: 8px; font-size: 0.9rem; font-variant-numeric: tabular-nums }
.range { text-align: right }
.untested .range { color: var(--muted-foreground) }
.own { color: var(--verdict); font-size: 0.85rem }
.remainder { font-size: 0.85rem }

svg { display: block; width: 100% }
text { fill: var(--muted-foreground); font-size: 11px; text-anchor: middle }
.track { fill: var(--muted) }
.bars { fill: #52708a; stroke: #52708a; stroke-width: 0.6; opacity: 0.7 }
.bands { fill: #f2b632a6; stroke: #9a6a08; stroke-width: 0.6 }
.tick { stroke: var(--muted-foreground) }
.marker { fill: var(--verdict); stroke: var(--verdict); stroke-width: 1.5; stroke-linejoin: round }
