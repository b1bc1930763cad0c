.stage {
  position: relative;
  display: grid;
  grid-template: "yours talk theirs" minmax(0, 1fr) / 12.2rem minmax(0, 1fr) 12.2rem;
  height: clamp(355px, 100dvh - 390px, 440px);
  overflow: hidden;
  border: 2px solid var(--ink);
  border-radius: var(--radius);
}

svg {
  position: absolute;
  width: 100%;
  height: 100%;
}

.bubble {
  position: relative;
  grid-area: talk;
  place-self: start end;
  min-width: 55%;
  margin-top: 12px;
  padding: 8px 16px;
  border: 2px solid var(--ink);
  border-radius: 18px;
  background: var(--sheet);
  font-size: 1.06rem;
  line-height: 1.25;
  text-align: center;
  transform-origin: 80% 100%;
  animation: speak 0.25s ease-out;
}

.bubble::after {
  content: "";
  position: absolute;
  right: 110px;
  bottom: -9px;
  width: 15px;
  height: 15px;
  border: solid var(--ink);
  border-width: 0 2px 2px 0;
  background: inherit;
  rotate: 45deg;
}

p { margin: 2px 0 }

@keyframes speak { from { scale: 0.85; opacity: 0 } }

/* A narrow screen has no room beside the figures, so the piles go beneath them. */
@media (width < 760px) {
  .stage {
    grid-template: "talk talk" 78vw "yours theirs" 9.5rem / 50% 50%;
    height: auto;
    background: #2c4560;
  }

  svg { grid-area: talk }
  .bubble { margin: 8px; padding: 4px 10px; font-size: 0.95rem }
  .bubble::after { right: 20vw }
}
