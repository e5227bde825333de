.page { max-width: 1440px; margin: 0 auto; padding: 14px 20px 32px; background: none }
header { display: flex; flex-wrap: wrap; align-items: center; gap: 8px 24px; margin-bottom: 14px }
.emblem { flex: none; width: 76px }
h1 { display: flex; flex: 1 1 auto; align-items: center; gap: 12px; margin: 0; color: var(--brass-light); font-size: 1.5rem }
main { display: grid; grid-template-columns: 420px minmax(0, 1fr); gap: 18px; align-items: start }
.side { display: grid; grid-template-columns: minmax(0, 1fr); gap: 18px }
