.page { max-width: 1440px; margin: 0 auto; padding: 14px 20px 32px; background: none }
header { display: flex; flex-wrap: wrap; align-items: center; gap: 8px 24px; margin-bottom: 8px }
.emblem { flex: none; width: 76px }
h1 { display: flex; flex: 1 1 auto; align-items: center; gap: 12px; margin: 0; color: var(--brass-light); font-size: 1.5rem }
main { display: grid; grid-template-columns: 420px minmax(0, 1fr); gap: 10px 18px; align-items: start }
.advice { grid-column: 1 / -1; color: #eadcc2; font: italic 1.1rem/1.3 var(--font-heading) }
.side { display: grid; grid-template-columns: minmax(0, 1fr); gap: 18px }
