.controls { display: grid; gap: 8px; outline: none }
.debts { display: grid; grid-template-columns: minmax(0, 1fr) 13.5rem; gap: 8px 16px; align-items: end }
.cards { display: grid; grid-template-columns: 1fr 1fr; gap: 8px }
.courtesies .cards { grid-template-columns: repeat(auto-fit, minmax(7rem, 1fr)) }
.requests .cards { grid-template-columns: repeat(4, 1fr) }

h2 {
  margin: 0 0 3px;
  color: var(--faint-ink);
  font-size: 0.72rem;
  letter-spacing: 0.07em;
  line-height: 1.1rem;
  text-transform: uppercase;
}

h2 q { color: var(--ink) }
h2 q, h2 i { margin-left: 4px; font: italic 0.92rem / 1 var(--font-sans); letter-spacing: 0; text-transform: none }

.move {
  display: flex;
  flex-direction: column;
  justify-content: center;
  gap: 1px;
  width: 100%;
  height: 100%;
  min-height: 3.1rem;
  padding: 3px 4px;
  border: 1.5px solid var(--ink);
  background: var(--kind, var(--sheet));
  box-shadow: 0 2px var(--ink);
  color: var(--ink);
  font-size: 0.97rem;
  line-height: 1.15;
  white-space: normal;
  touch-action: manipulation;
  transition: translate 0.1s, box-shadow 0.1s;
}

.move:enabled:hover { translate: 0 -2px; box-shadow: 0 4px var(--ink) }
.move:enabled:active { translate: 0 2px; box-shadow: none }
.move b { display: flex; align-items: center; gap: 4px }
.move small { color: inherit; font-size: 0.78rem; font-weight: normal }
.courtesies span, .courtesies b { white-space: nowrap }
.courtesies .move { min-height: 4.4rem }
.listen { height: auto; background: var(--indigo); color: white }

.move:disabled {
  border-color: var(--rule);
  background: none;
  box-shadow: none;
  color: var(--faint-ink);
  opacity: 1;
}

.mended .move:disabled { border-color: var(--moss); color: var(--moss) }
.mended small::before { content: "✓ " }

.nothing {
  display: grid;
  place-items: center;
  min-height: 3.1rem;
  margin: 0;
  border: 1.5px dashed var(--rule);
  border-radius: var(--radius);
  color: var(--faint-ink);
  font-style: italic;
}

.mercy { padding: 20px; text-align: center }
.mercy h3 { margin: 0; color: var(--vermilion); font-size: 1.5rem }
.mercy p { margin: 6px 0 16px }
.mercy .move { gap: 6px; padding: 16px; font-size: 1.15rem }
.mercy small { font-size: 0.92rem }

@media (width < 760px) {
  .debts { display: flex; flex-direction: column-reverse; align-items: stretch }
  .requests .cards { grid-template-columns: 1fr 1fr }
  .move { font-size: 0.88rem }
}
