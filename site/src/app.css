.page { max-width: 1440px; margin: 0 auto; padding: 14px 20px 32px; background: none }
header { display: flex; flex-wrap: wrap; align-items: center; gap: 8px 24px; margin-bottom: 8px }
.emblem { flex: none; width: 76px }
h1 { display: flex; flex: 1 1 auto; align-items: center; gap: 12px; margin: 0; color: var(--brass-light); font-size: 1.5rem }
main { display: grid; grid-template-columns: 420px minmax(0, 1fr); gap: 10px 18px; align-items: start }
.advice { max-width: none; grid-column: 1 / -1; color: #eadcc2; font: italic 1.1rem/1.3 var(--font-heading) }
.measuring, .building { display: grid; grid-template-columns: minmax(0, 1fr); gap: 18px }

@media (max-width: 1280px) {
  main { grid-template-columns: 372px minmax(0, 1fr) }
}

@media (max-width: 1100px) {
  main { grid-template-columns: minmax(0, 1fr); gap: 14px }
  .measuring { grid-template-columns: repeat(2, minmax(0, 1fr)); align-items: start }
  .advice { min-height: 2.6em }
}

@media (max-width: 760px) {
  .page { padding: 10px 10px 24px }
  header { gap: 6px }
  h1 { flex-basis: 70%; gap: 8px; font-size: 1.15rem }
  .emblem { width: 52px }
  .advice { min-height: 3.9em; font-size: 1rem }
  .measuring { grid-template-columns: minmax(0, 1fr) }
}
