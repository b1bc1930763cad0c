.homecoming { display: grid; justify-items: center; gap: 12px; max-width: 32rem; margin: 24px auto 0 }
.lantern { width: 11rem; padding: 10px; border: 2px solid var(--ink); border-radius: 50%; background: var(--indigo) }
p { margin: 0; text-align: center }
.score { font-size: 1.1rem }
.row { justify-content: center }
.homecoming > :global(section) { width: 100% }
