section { padding: 12px 16px }
h3 { margin: 0 0 4px; color: var(--moss) }
section :global(ul) { margin: 0 }
