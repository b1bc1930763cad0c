.rules { display: grid; grid-template-columns: repeat(auto-fill, minmax(15rem, 1fr)); gap: 20px 28px; margin-top: 14px }
section:last-child { grid-column: 1 / -1 }
h3 { margin: 0 0 2px; color: var(--vermilion); font-size: 1.1rem }
p { margin: 0; line-height: 1.35 }
