.level { display: grid; justify-items: center; line-height: 1.2; white-space: nowrap }
.stars { display: flex; gap: 1px; color: #7b6c56; font-size: 0.7rem }
.stars span { display: flex }
.won { color: var(--brass) }
.won :global(svg) { fill: currentColor }

.onward { display: flex; flex-wrap: wrap; gap: 8px }
.onward button { flex: 1 }

@media (max-width: 760px) {
  .levels { justify-content: space-between; gap: 2px; width: 100% }
  .title { font-size: 0.8rem }
}
