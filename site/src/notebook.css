.reading { display: flex; flex-wrap: wrap; align-items: center; gap: 0 6px }
.reading b { min-width: 2ch; font-variant-numeric: tabular-nums; text-align: right }
.reading span { display: inline-flex; align-items: center; gap: 2px; font-size: 0.85rem; white-space: nowrap }
.agrees { color: #1c6b3f }
.differs { color: #a82a1a }

section :global(table), section :global(th), section :global(td) { --row-background: var(--paper); background: var(--paper) }
section :global(th), section :global(td) { text-align: start }
section :global(th button) { flex-direction: row }

@media (max-width: 700px) {
  section :global(table) { min-width: 0 !important; table-layout: auto; font-size: 0.85rem }
  section :global(th), section :global(td) { min-width: 0 !important; padding-inline: 0 6px; white-space: normal }
  .reading span { font-size: 0.75rem }
}

/* On a small phone, the arrows go under the headings, and "yours too" may take a second line. */
@media (max-width: 420px) {
  section :global(th) { vertical-align: top }
  section :global(th button) { flex-direction: column; align-items: start; gap: 0 }
  section :global(th:last-child), section :global(td:last-child) { padding-inline-end: 0 }
  .reading span { white-space: normal }
}
