.shortlist > header { flex-wrap: wrap; align-items: center; gap: 6px 12px }
.shortlist p { max-width: none }
.shortlist .muted { font-size: 0.9rem }

.shortlist button { border: 1px solid #c9b784; color: var(--ink); background: #fffaeb }
.shortlist button:hover:enabled { border-color: var(--brass-dark) }

.entries { display: grid; grid-template-columns: repeat(auto-fill, minmax(5.2rem, 1fr)); gap: 6px }
.entries button { position: relative; display: grid; justify-items: center; gap: 0; height: auto; min-width: 0; padding: 4px; line-height: 1.25 }
.entries b { font-variant-numeric: tabular-nums }
.entries small { color: var(--muted-foreground) }
.entries :global(svg) { position: absolute; right: 3px; bottom: 3px }
.entries button[aria-pressed="true"] { border-color: #1c6b3f; color: #1c6b3f; background: #dfeccf }

/* The count takes the button's place, so that a double tap can't pick an entry. */
@media (pointer: coarse) {
  .shortlist [role="status"] { min-height: 2.25rem }
}
