.help { width: min(38rem, 100vw - 24px); max-width: none }
.picture { width: 220px; margin: 0 auto }
h2 { margin: 8px 0; color: var(--brass-light); font-size: 1.4rem; outline: none }
ol { display: grid; gap: 8px; margin: 0 0 16px; padding-left: 1.3em }
b { color: var(--brass-light) }
