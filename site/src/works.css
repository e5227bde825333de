svg { display: block; width: 100% }
text { text-anchor: middle; dominant-baseline: central }

.lane { transition: opacity 0.25s }
.lane.idle { opacity: 0.6 }
.vacancy { fill: #0d1820d9; stroke: #8fb2c9; stroke-dasharray: 4 5 }

.chain { fill: none; stroke: #66727b; stroke-width: 2 }
.links { fill: none; stroke: #c5ced4; stroke-width: 4; stroke-dasharray: 2.5 5.5; stroke-linecap: round }

.tag rect { fill: #0a1218e6; stroke: #ffffff30 }
.tag .name { fill: var(--brass-light); font: 700 12px var(--font-sans) }
.tag .ratio { fill: #fff; font: 14px var(--font-sans) }

.hub { fill: var(--enamel-dark); stroke: url(#brass); stroke-width: 4 }
.hub.dial { fill: var(--paper) }
.arm { fill: url(#steel); stroke: #39424a }
.needle { fill: var(--red) }
.pin { fill: var(--brass); stroke: var(--brass-dark) }

.caption {
  fill: #dbe7ee;
  font: 600 11px var(--font-sans);
  letter-spacing: 0.1em;
  text-transform: uppercase;
  stroke: #0a1218;
  stroke-width: 3;
  paint-order: stroke;
}
