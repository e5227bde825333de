p { flex: 1 1 6rem; color: #e6d5bb; font-size: 0.9rem }
.fault { flex-basis: 14rem; color: #ffb4a2; font-weight: 600; animation: rattle 0.35s }

@media (max-width: 420px) {
  p { min-width: 100% }
}

@keyframes rattle {
  25% { translate: -5px }
  50% { translate: 4px }
  75% { translate: -2px }
}

@media (prefers-reduced-motion: reduce) {
  .fault { animation: none }
}
