.held { position: fixed; z-index: 10; translate: -50% -50%; filter: drop-shadow(0 8px 8px #000a); pointer-events: none }
