.metals { position: absolute; width: 0; height: 0 }

.dial { margin: 0 }
.dial svg, .crank { display: block; width: 100%; filter: drop-shadow(0 3px 4px #0008) }
.bezel { fill: url(#brass); stroke: var(--brass-dark) }
.face { fill: var(--paper); stroke: var(--brass-dark); stroke-width: 1.5 }
.ticks { stroke: var(--ink); stroke-width: 0.9 }
.ticks.major { stroke-width: 2 }
.dial text { font: 600 12px var(--font-heading); fill: var(--ink); text-anchor: middle; dominant-baseline: central }
.needle { fill: var(--red) }

.shutter { fill: url(#steel); stroke: #4a545c; opacity: 0; rotate: -30deg; transition: opacity 0.3s, rotate 0.3s }
.shutter.shut { opacity: 1; rotate: 0deg; transition: none }

figcaption, .caption { color: #c5dcd1; font-size: 0.8rem; text-align: center }
figcaption { margin-top: 4px }
output { display: block; color: #fff; font: 600 1.2rem/1.2 var(--font-heading) }

.well { fill: var(--enamel-dark); stroke: var(--brass-dark); stroke-width: 2 }
.notches { stroke: var(--brass); stroke-width: 2 }
.ring { fill: none; stroke: url(#brass); stroke-width: 6 }
.spider { stroke: var(--brass); stroke-width: 4 }
.steel { fill: url(#steel); stroke: #39424a }
.pedal { fill: #8a3d22; stroke: #3d1a0d }

.lever { position: relative; width: 148px; height: 84px }
.gates { display: flex; height: 62px; border-top: 2px solid var(--brass-dark); border-radius: 50% 50% 0 0 / 70% 70% 0 0; background: linear-gradient(#0005, #0000) }
.gates label { position: relative; display: flex; flex: 1; justify-content: center; padding-top: 2px; cursor: pointer }
.gates label:first-child { justify-content: start; padding: 20px 0 0 12px }
.gates label:last-child { justify-content: end; padding: 20px 12px 0 0 }
.gates input { position: absolute; inset: 0; width: 100%; height: 100%; margin: 0; opacity: 0; cursor: pointer }
.gates span { width: 22px; height: 22px; border-radius: 50%; color: #c5dcd1; font: 600 1rem/22px var(--font-heading); text-align: center }
.gates :checked + span { color: var(--ink); background: var(--brass-light) }
.gates :focus-visible + span { outline: 2px solid #fff; outline-offset: 2px }

.stick {
  position: absolute;
  top: 32px;
  left: calc(50% - 3px);
  width: 6px;
  height: 27px;
  background: linear-gradient(90deg, #eef2f4, #76818a);
  transform-origin: 50% 100%;
  transition: rotate 0.25s cubic-bezier(0.4, 1.6, 0.6, 1);
  pointer-events: none;
}

.stick::before, .stick::after { content: ""; position: absolute; left: -5px; width: 16px; height: 16px; border-radius: 50%; box-shadow: 0 1px 3px #000a }
.stick::before { top: -8px; background: radial-gradient(circle at 35% 30%, #f2907c, var(--red) 55%, #6d1a10) }
.stick::after { bottom: -8px; background: radial-gradient(circle at 35% 30%, var(--brass-light), var(--brass-dark)) }
.caption { margin-top: 6px }

/* Forced colors take away backgrounds, so the stick and the engaged gate use the theme's own. */
@media (forced-colors: active) {
  .gates :checked + span { forced-color-adjust: none; color: HighlightText; background: Highlight; outline-color: CanvasText }
  .stick, .stick::before, .stick::after { background: CanvasText }
}
