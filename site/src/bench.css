.bench { user-select: none; border-radius: 14px; box-shadow: 0 10px 28px #0008 }

.board {
  --rule: #ffffff0b;
  position: relative;
  border: 1px solid #36526a;
  background:
    linear-gradient(var(--rule) 1px, #0000 1px) center / 24px 24px,
    linear-gradient(90deg, var(--rule) 1px, #0000 1px) center / 24px 24px,
    radial-gradient(90% 120% at 50% 30%, #1e3a50, #122331);
}

h2 { margin: 0; padding: 3px 16px; border: 1px solid #36526a; border-bottom: 0; border-radius: 14px 14px 0 0; color: #c4dae8; background: #122331; font-size: 1.05rem }

.peg {
  position: absolute;
  display: grid;
  place-content: center;
  aspect-ratio: 1;
  min-width: 0;
  min-height: 0;
  height: auto;
  padding: 0;
  border-radius: 50%;
  color: #a9c5d8;
  background: none;
  font-size: 0.8rem;
  translate: -50% -50%;
  cursor: pointer;
}

.peg.idler.vacant { z-index: 1; border: 1px dashed #8fb2c9; background: #0d1820; container-type: inline-size }
.peg.idler span { font-size: 62cqw; line-height: 1; white-space: nowrap }
.peg.idler b { color: var(--brass-light) }
.peg:hover { box-shadow: 0 0 0 2px #ffffff70 }
.peg[aria-pressed="true"] { color: #fff; box-shadow: 0 0 0 2px #7fe3ff, 0 0 16px 2px #7fe3ff80 }
.peg.target { box-shadow: 0 0 0 3px var(--brass-light), 0 0 20px 4px var(--brass) }

.tray {
  display: grid;
  gap: 6px;
  padding: 10px 16px 12px;
  border: 1px solid #6b4a2b;
  border-radius: 0 0 14px 14px;
  background: linear-gradient(#4a311c, #362314);
}

.prompt { color: #e6d5bb; font-size: 0.9rem }
.reminder { display: none; min-height: 1.3rem }
.prompt b { color: #a8ecff }

.wheels {
  --pixels-per-tooth: 1.6;
  display: flex;
  flex-wrap: wrap;
  align-items: center;
  justify-content: center;
  gap: 2px 6px;
  padding: 6px;
  border-radius: 8px;
  background: #1f140b;
  box-shadow: inset 0 2px 8px #000a;
}

.wheels.crowded { --pixels-per-tooth: 0.86; column-gap: 2px }

.tray-wheel { display: grid; place-items: center; width: auto; min-width: 32px; min-height: 36px; padding: 0; border-radius: 50%; background: none; cursor: pointer }
.tray-wheel > :global(*) { grid-area: 1 / 1 }
.tray-wheel :global(svg) { height: auto; transition: rotate 0.5s, opacity 0.2s }
.tray-wheel :global(.cap), .tray-wheel :global(text) { display: none }
.tray-wheel:hover :global(svg) { rotate: 40deg }
.tray-wheel span { z-index: 1; width: 21px; border-radius: 50%; color: var(--ink); background: var(--paper); font: 700 14px/21px var(--font-heading); text-align: center }
.tray-wheel[aria-pressed="true"] :global(svg) { opacity: 0.15 }
.tray-wheel[aria-pressed="true"] span { color: #b9a382; background: #1f140b }
.tray-wheel.unsuited { opacity: 0.45; filter: grayscale(1) }

.tray-foot { display: flex; flex-wrap: wrap; align-items: center; justify-content: end; gap: 6px 8px }
.buttons { display: flex; flex-wrap: wrap; justify-content: end; gap: 6px 8px }

/* The buttons share one row, since a taller tray would cover more of the pegs. */
@media (max-width: 420px) {
  .buttons { flex: 1; justify-content: space-between; column-gap: 0 }
  .buttons :global(button.ghost) { padding-inline: 6px }
  .buttons :global(.ghost svg) { display: none }
}

.docked .tray { position: sticky; z-index: 2; bottom: 0 }
/* The browser leaves this much room for the tray when it brings a focused peg into view. */
.docked .peg { scroll-margin-bottom: calc(var(--tray-height) + 8px) }

@media (max-width: 700px) {
  .board { max-width: 460px; margin: 0 auto }
  .tray { padding: 8px }
  .wheels, .wheels.crowded { --pixels-per-tooth: 0.6; gap: 0 3px }
  .prompt { font-size: 0.8rem }
  .reminder { display: block }
}

@media (forced-colors: active) {
  .peg[aria-pressed="true"], .peg.target { forced-color-adjust: none; color: #fff; box-shadow: 0 0 0 4px Highlight }
}
