.evening-bar {
  display: flex;
  align-items: center;
  gap: 0 12px;
  margin-block: -3px;
}

.evening-bar p { display: flex; flex: 1; flex-wrap: wrap; gap: 0 12px; margin: 0; font-size: 0.93rem; line-height: 1.2 }
.evening-bar span { color: var(--faint-ink); font-style: italic }

/* One width suits both of its labels, so that "Take back" stays put beside it. */
.leave { flex: none; width: 8.5rem; padding-inline: 0 }

.incense { flex: none; width: auto; height: 36px }
.tray { fill: var(--ink) }
.unburned { fill: var(--moss) }
.ash { fill: #a8a193 }
.ember { fill: #e8582c }
.smoke { fill: none; stroke: #8f8a80; stroke-width: 1.5; stroke-linecap: round; animation: curl 2s ease-in-out infinite alternate }

.arrival h2 { color: var(--vermilion); font-size: 1.6rem }
.arrival :global(.remembered) { background: var(--paper) }
.arrival :global(.remembered ul) { margin: 4px 0 0; color: #93301d }

/* The button gets the focus, and a dialog would open scrolled to it if it were out of sight. */
.arrival footer {
  position: sticky;
  bottom: 0;
  padding-top: 10px;
  background: var(--sheet);
  box-shadow: 0 2rem var(--sheet);
}

@keyframes curl { to { scale: -1 1 } }

@media (width < 760px) {
  .evening-bar { flex-wrap: wrap; column-gap: 8px }
  .incense { flex: 1 1 0; min-width: 0 }
  .evening-bar p { flex-basis: 100%; order: 1; margin-top: 4px }
}
