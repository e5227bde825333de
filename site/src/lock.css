.lock { display: flex; flex-wrap: wrap; align-items: center; justify-content: end; gap: 6px 8px }
.buttons { display: flex; flex-wrap: wrap; justify-content: end; gap: 6px 8px }
p { flex: 1 1 6rem; color: #e6d5bb; font-size: 0.9rem }
.fault { flex-basis: 14rem; color: #ffb4a2; font-weight: 600; animation: rattle 0.35s }

/* The buttons share one row, since a taller tray would cover more of the pegs. */
@media (max-width: 420px) {
  p { min-width: 100% }
  .buttons { flex: 1; justify-content: space-between; column-gap: 0 }
  button.ghost { padding-inline: 6px }
  .ghost :global(svg) { display: none }
}

@keyframes rattle {
  25% { translate: -5px }
  50% { translate: 4px }
  75% { translate: -2px }
}

@media (prefers-reduced-motion: reduce) {
  .fault { animation: none }
}
