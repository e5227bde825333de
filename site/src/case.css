.case { display: grid; grid-template-columns: minmax(0, 1fr); gap: 12px; padding: 14px 22px 24px }
.instruments { display: grid; grid-template-columns: repeat(3, minmax(0, 1fr)); gap: 10px }
.levers { display: flex; min-width: 0; justify-content: space-evenly; gap: 8px }

figure { margin: 0; user-select: none }
.handle { cursor: grab; touch-action: none }
.handle:active { cursor: grabbing }
figcaption { margin-top: 4px; color: #c5dcd1; font-size: 0.8rem; text-align: center }
figcaption b { display: flex; justify-content: center; color: #fff; font: 600 1.2rem/1.2 var(--font-heading); white-space: nowrap }

form { display: grid; gap: 8px; max-width: none }
.quick, .amount { display: flex; gap: 6px }
.quick button { flex: 1; min-width: 0; padding-inline: 0 }
.quick button, input, select { border: 1px solid #ffffff38; background-color: var(--enamel-dark) }
.quick button[aria-pressed="true"] { border-color: var(--brass); color: var(--brass-light) }
.amount input { width: 4rem; text-align: right }
.amount select { width: 6rem }
.amount button { flex: 1; white-space: nowrap }
[role="alert"] { color: #ffd2c4; font-size: 0.85rem }

@media (max-width: 420px) {
  .case { padding-inline: 12px }
  .amount input { width: 3rem }
  .amount button { padding-inline: 4px }
  figcaption b { font-size: 1.05rem }
}

@media (forced-colors: active) {
  .quick button[aria-pressed="true"] { border-color: Highlight; color: HighlightText; background: Highlight }
}
