.pile {
  display: flex;
  flex-direction: column;
  justify-content: end;
  min-height: 0;
  padding: 10px 4px;
  z-index: 1;
}

.pile-you { grid-area: yours }
.pile-kappa { grid-area: theirs }

ol {
  display: flex;
  flex-direction: column;
  align-items: center;
  margin: 0;
  padding: 30px 0 0;
  overflow: hidden auto;
  scrollbar-width: thin;
}

.stone {
  display: flex;
  flex: none;
  align-items: center;
  justify-content: center;
  gap: 5px;
  min-width: 70%;
  margin: -2px 0 0;
  padding: 6px 10px;
  border: 2px solid var(--ink);
  border-radius: 22px 30px 18px 24px / 18px 22px 14px 16px;
  background: color-mix(in oklab, var(--kind) 55%, #a9adb0);
  box-shadow: inset 0 -5px #0002;
  font-size: 0.84rem;
  line-height: 1.1;
  animation: land 0.35s cubic-bezier(0.5, 0, 0.7, 1.3);
}

.stone:nth-last-child(even) { rotate: 1.3deg }
.stone:nth-last-child(3n) { rotate: -1.3deg }
.stone:first-child { background: var(--kind); font-weight: bold }

/* Moss grows on what was left from an earlier evening. */
.mossy { box-shadow: inset 0 -5px #0002, inset 0 5px #5f9a58 }

h2 {
  margin: 0 6px;
  padding: 4px;
  border-radius: 4px;
  background: var(--ink);
  color: var(--sheet);
  font-size: 0.85rem;
  letter-spacing: 0.02em;
  text-align: center;
}

@keyframes land { from { translate: 0 -30px; opacity: 0 } }

@media (width < 760px) {
  .pile { padding: 2px 2px 6px }
  ol { padding-top: 4px }
  .stone { padding: 3px 8px; font-size: 0.8rem }
  h2 { padding: 2px }
}
