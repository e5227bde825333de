.opened { display: grid; grid-column: 1 / -1; grid-template-columns: 340px minmax(0, 1fr); gap: 24px; align-items: center }

.result { display: grid; gap: 14px }
.verdict { display: grid; gap: 12px }
.result h2 { margin: 0; color: var(--brass-light); font-size: 1.8rem; outline: none }
.gear { min-height: 3em; color: #e6d5bb; text-align: center }

.awards { display: grid; gap: 6px; margin: 0; padding: 0; list-style: none }
.awards li { display: flex; align-items: center; gap: 10px; margin: 0 }
.star { display: flex; color: #8b7a60; font-size: 1.5rem }
.won .star { color: var(--brass); animation: pop 0.5s 0.6s backwards }
.won .star :global(svg) { fill: currentColor }
.won:nth-child(2) .star { animation-delay: 0.9s }
.won:nth-child(3) .star { animation-delay: 1.2s }

.casing { display: grid; grid-template-columns: minmax(0, 1fr); gap: 12px; padding: 14px 22px }

.interior {
  position: relative;
  overflow: clip;
  border: 2px solid var(--brass-dark);
  border-radius: 14px;
  background: radial-gradient(80% 110% at 50% 40%, #3a1d18, #140908);
  box-shadow: inset 0 4px 22px #000;
}

.door { position: absolute; top: 0; width: 50%; height: 100%; border-radius: 12px; translate: var(--away); animation: slide 1.6s 0.3s ease-in-out backwards }
.door.left { --away: -106%; left: 0 }
.door.right { --away: 106%; right: 0 }

.controls { display: flex; flex-wrap: wrap; align-items: center; justify-content: space-around; gap: 10px 16px }

@keyframes slide {
  from { translate: 0 }
}

@keyframes pop {
  from { scale: 0 }
  70% { scale: 1.4 }
}

@media (prefers-reduced-motion: reduce) {
  .door, .won .star { animation: none }
}

@media (max-width: 1100px) {
  .opened { grid-template-columns: minmax(0, 1fr); gap: 16px }
  /* The case comes right after the verdict, so that its doors are seen opening. */
  .result { display: contents }
  .result > :global(*) { order: 1; width: min(100%, 380px); margin: 0 auto }
  .result > .verdict { order: 0; margin-top: 10px }
}

@media (max-width: 700px) {
  .casing { padding: 14px 8px 24px }
}
