.page { max-width: 1300px; margin: auto; padding: 0 16px 16px; background: none; color: var(--ink) }
header { display: flex; flex-wrap: wrap; align-items: center; gap: 0 4px; padding: 6px 0 }
h1 { margin: 0 auto 0 0; color: var(--indigo); font-size: 1.6rem; letter-spacing: 0 }
main { display: grid; grid-template-columns: minmax(0, 1fr) 21.5rem; gap: 16px }
.riverside, aside { display: flex; flex-direction: column; gap: 8px }

/* A night's opening lines are repeated at the top when the conversation is out of sight. */
.prologue { display: none; margin: 0; color: var(--faint-ink); font-size: 0.92rem; line-height: 1.3 }
.prologue b { color: var(--vermilion) }

@media (width < 1080px) {
  .prologue { display: block }
  .page { padding-inline: 10px }
  main { grid-template-columns: minmax(0, 1fr); max-width: 900px; margin: auto }
  aside { display: grid; grid-template-columns: repeat(auto-fit, minmax(18rem, 1fr)); grid-auto-rows: minmax(20rem, auto) }
}

@media (width < 760px) {
  header { gap: 0 }
  h1 { font-size: 1.25rem }
  header :global(.tool) { padding-inline: 9px }
}
