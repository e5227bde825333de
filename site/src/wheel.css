.metal-0 { --metal: #dfae4e; --edge: #6f4b12 }
.metal-1 { --metal: #b9c3ca; --edge: #48535c }
.metal-2 { --metal: #d5875a; --edge: #6b3419 }
.metal-3 { --metal: #e8d08d; --edge: #77601f }

path { fill: var(--metal); fill-rule: evenodd; stroke: var(--edge); stroke-width: 0.9; stroke-linejoin: round }
.groove { fill: none; stroke: var(--edge); stroke-width: 0.8; opacity: 0.55 }
.cap { fill: var(--paper); stroke: var(--edge) }
text { fill: var(--ink); font: 700 15px var(--font-heading); text-anchor: middle; dominant-baseline: central }
svg { display: block; max-width: none }
