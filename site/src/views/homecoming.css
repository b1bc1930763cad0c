.homecoming { display: grid; justify-items: center; gap: 12px; max-width: 32rem; margin: 24px auto 0 }
.lantern { width: 11rem; padding: 10px; border: 2px solid var(--ink); border-radius: 50%; background: var(--indigo) }
hgroup, p { margin: 0; text-align: center }
hgroup p { color: var(--vermilion); font-size: 0.85rem; letter-spacing: 0.15em; text-transform: uppercase }
h2 { margin: 0; color: var(--indigo); font-size: 2rem; outline: none; scroll-margin-top: 100vh }
.score { font-size: 1.1rem }
.row { justify-content: center }
section { width: 100%; padding: 12px 16px }
h3 { margin: 0 0 4px; color: var(--moss) }
ul { margin: 0 }
