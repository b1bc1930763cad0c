.finale { display: grid; justify-items: center; gap: 12px; max-width: 940px; margin: auto; animation: appear 1.2s }
hgroup, .story { max-width: 44rem; margin: 0; text-align: center }
h2 { margin: 0; color: var(--indigo); font-size: 2rem; outline: none; scroll-margin-top: 100vh }
.bond { margin: 0; color: var(--vermilion); font-size: 0.85rem; letter-spacing: 0.15em; text-transform: uppercase }
.story { font-size: 1.1rem }
.accounts { display: grid; grid-template-columns: repeat(auto-fit, minmax(16rem, 1fr)); gap: 12px; width: 100% }
section { padding: 12px 16px }
h3 { margin: 0 0 4px; color: var(--moss) }
ul { margin: 0 }

@keyframes appear { from { opacity: 0 } }
