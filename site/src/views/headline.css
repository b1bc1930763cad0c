hgroup { max-width: 44rem; margin: 0; text-align: center }
p { margin: 0; color: var(--vermilion); font-size: 0.85rem; letter-spacing: 0.15em; text-transform: uppercase }
h2 { margin: 0; color: var(--indigo); font-size: 2rem; outline: none; scroll-margin-top: 100vh }
