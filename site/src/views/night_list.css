.tally { margin: 4px 0 12px; color: var(--faint-ink) }
.keepsake { width: 100%; margin: 0 0 14px }
figcaption { margin-top: 4px; color: var(--ink); font-size: 1rem; text-align: center }
.nights { display: grid; grid-template-columns: repeat(auto-fill, minmax(15rem, 1fr)); gap: 10px; margin: 0; padding: 0; list-style: none }
li { margin: 0 }

.night {
  display: grid;
  grid-template-columns: 2.8rem 1fr;
  gap: 6px;
  width: 100%;
  height: 100%;
  padding: 8px 8px 8px 4px;
  border: 1.5px solid var(--ink);
  background: var(--paper);
  box-shadow: 0 2px var(--ink);
  color: var(--ink);
  font-weight: normal;
  line-height: 1.25;
  text-align: start;
  white-space: normal;
}

.night > span { display: grid; gap: 2px }
.night span span, .night small { color: var(--faint-ink); font-size: 0.84rem }
.night:enabled:hover, .night.attempted { background: #f9dfe0 }
.night:disabled { border: 1.5px dashed var(--rule); background: none; box-shadow: none; color: var(--faint-ink); opacity: 1 }
