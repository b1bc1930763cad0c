.stage {
  position: relative;
  display: grid;
  grid-template: "yours talk theirs" minmax(0, 1fr) / 12.2rem minmax(0, 1fr) 12.2rem;
  height: clamp(345px, 100dvh - 25.3rem, 440px);
  overflow: hidden;
  overflow-anchor: none;  /* Or the browser scrolls the page to follow a stone as its pile changes. */
  border: 2px solid var(--ink);
  border-radius: var(--radius);
}

svg {
  position: absolute;
  width: 100%;
  height: 100%;
}

.talk { position: relative; display: flex; flex-direction: column; grid-area: talk }

.caption {
  margin: auto auto 8px;
  padding: 3px 12px;
  border-radius: 4px;
  background: #20262ee0;
  color: var(--sheet);
  font-size: 0.9rem;
  font-style: italic;
  line-height: 1.2;
  text-align: center;
}

.bubble {
  position: relative;
  align-self: end;
  min-width: 55%;
  margin-top: 12px;
  padding: 8px 16px;
  border: 2px solid var(--ink);
  border-radius: 18px;
  background: var(--sheet);
  font-size: 1.06rem;
  line-height: 1.25;
  text-align: center;
  transform-origin: 80% 100%;
  animation: speak 0.25s ease-out;
}

.bubble::after {
  content: "";
  position: absolute;
  right: 110px;
  bottom: -9px;
  width: 15px;
  height: 15px;
  border: solid var(--ink);
  border-width: 0 2px 2px 0;
  background: inherit;
  rotate: 45deg;
}

.bubble p { margin: 2px 0 }
.from-you { align-self: start; margin-top: 5rem; color: var(--indigo); transform-origin: 20% 100% }
.bubble.from-you::after { right: auto; left: 70px }

/* The water falls from wherever the pose has put the dish. */
.splash { translate: -66px -190px }
.after-bow { translate: -146px -136px }
.after-deep_bow, .after-still { translate: -188px -70px }
.after-lean_back { translate: 110px -160px }
.drop { fill: #8fd6f7; stroke: var(--river); stroke-width: 1.5; opacity: 0; animation: drip 0.55s ease-in }
.diving { animation: dive 1.1s ease-in-out 1.3s }

@keyframes drip { from, 85% { opacity: 1 } to { translate: -8px 100px } }

@keyframes dive {
  15% { translate: 10px -16px }
  15%, 90% { opacity: 1 }
  40%, 60% { translate: 60px 150px; opacity: 0 }
}

@keyframes speak { from { scale: 0.85; opacity: 0 } }

/* A narrow screen has no room beside the figures, so the piles go beneath them. */
@media (width < 760px) {
  .stage {
    grid-template: "talk talk" 78vw "yours theirs" 9.5rem / 50% 50%;
    height: auto;
    background: #2c4560;
  }

  svg { grid-area: talk }
  .bubble { margin: 8px; padding: 4px 10px; font-size: 0.95rem }
  .bubble::after { right: 20vw }
}
