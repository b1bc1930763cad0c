.advice { margin: 0; padding: 4px 10px; border-radius: var(--radius); background: #e6d9b7; font-size: 0.92rem; line-height: 1.3 }
.advice b { color: #93301d }

.on-request { display: flex; align-items: center; gap: 10px; padding-left: 4px }
.on-request button { flex: none }
.on-request p { margin: 0 }
.on-request i { color: var(--faint-ink) }

/* This leaves room for her words, so that the buttons stay put as they come and go. */
@media (width < 760px) {
  .on-request { min-height: 5.4rem }
}
