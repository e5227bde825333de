svg { display: block }
path, circle { fill: none; stroke-linecap: round; stroke-linejoin: round }
.road { stroke: #8b7a60; stroke-width: 2; stroke-dasharray: 26 18 }
.frame { stroke: #d9482f; stroke-width: 6.5 }
.steel { stroke: #c3ccd2; stroke-width: 4.5 }
.tape { stroke: var(--paper); stroke-width: 6 }
.saddle { fill: #a8582f }
.spokes { stroke: #aab4bb; stroke-width: 0.8 }
.tire { stroke: #c9a878; stroke-width: 5 }
.rim { stroke: #d7dde1; stroke-width: 3 }
.gearbox { fill: var(--enamel); stroke: var(--brass); stroke-width: 3 }
.dial { fill: var(--paper); stroke: var(--brass); stroke-width: 1.5 }
.needle { stroke: var(--red); stroke-width: 1.8 }
