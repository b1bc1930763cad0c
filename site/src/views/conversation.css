.conversation {
  flex: 1 1 0;
  min-height: 12rem;
  contain: size;
  padding: 6px 0;
  overflow-y: auto;
  scrollbar-width: thin;
  font-size: 0.94rem;
  line-height: 1.3;
}

p { margin: 0; padding: 5px 14px }
.fresh { background: #f6e6b4 }
b { color: var(--indigo); font-size: 0.72rem; letter-spacing: 0.06em; text-transform: uppercase }
.voice-kappa b { color: var(--moss) }
i { color: var(--faint-ink) }
small { display: block; color: var(--faint-ink); font-size: 0.78rem }
.voice-memory { padding-block: 2px; padding-left: 28px; color: #93301d }
.voice-heading { text-align: center }
.voice-heading i { color: var(--vermilion); font-size: 1.1rem; font-style: normal; font-weight: bold }
