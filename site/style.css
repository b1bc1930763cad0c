@import "stet/look";

@palette { color: #b5402a; gray: warm }

/* The page is a woodblock print: indigo and vermilion on paper. */
:root {
  --font-sans: "Iowan Old Style", "Palatino Linotype", Palatino, Georgia, serif;
  --font-heading: var(--font-sans);
  --font-size: 1rem;
  --radius: 6px;
  --paper: #f2e9d4;
  --sheet: #fbf6e9;
  --rule: #d3c5a3;
  --ink: #20262e;
  --faint-ink: #625a4b;
  --indigo: #2b4673;
  --vermilion: #b5402a;
  --moss: #35632f;
  --river: #1c6690;
}

html, body {
  background: var(--paper);
  color: var(--ink);
}

/* Each kind of courtesy has a color, which its button and its stone share. */
.kind-greeting { --kind: #bfdcec }
.kind-compliment { --kind: #f5c9cf }
.kind-question { --kind: #f6e3a1 }
.kind-apology { --kind: #dacfee }
.kind-gift { --kind: #c8e2ad }
.kind-request { --kind: #f6b68f }

.sheet {
  border: 1.5px solid var(--rule);
  border-radius: var(--radius);
  background: var(--sheet);
}

dialog {
  border: 2px solid var(--ink);
  background: var(--sheet);
  color: var(--ink);
}

dialog.broad { width: 56rem; max-width: calc(100vw - 24px) }

/* Every figure has the same inked outline. */
.inked {
  stroke: var(--ink);
  stroke-width: 2.5;
  stroke-linecap: round;
  stroke-linejoin: round;
}

/* On a short laptop screen, everything shrinks a little so that the buttons stay in view. */
@media (width >= 760px) and (height < 730px) {
  html { font-size: 87.5% }
}

/* A button that's scrolled into view, as by the Tab key, stops clear of the chart's strip. */
@media (width < 1080px) {
  html { scroll-padding-top: 7rem }
}

@media (prefers-reduced-motion: reduce) {
  * {
    animation: none !important;
    transition: none !important;
  }
}

/* The poses. A figure is drawn facing left, with its hips at the origin, and bends from there. */
.pose-nod { --bend: -11deg }
.pose-bow { --bend: -30deg }
.pose-deep_bow { --bend: -52deg }
.pose-lean_back { --bend: 24deg }
.pose-nod, .pose-bow, .pose-deep_bow, .pose-lean_back {
  rotate: var(--pose-rest, 0deg);
  animation: bend 1.3s ease-in-out var(--pose-delay, 0s) var(--pose-repeats, 1);
}
.pose-hop { animation: hop 0.34s ease-out 2 }
.pose-shiver { animation: shiver 0.13s 6 }

@keyframes bend { 35%, 62% { rotate: var(--bend) } }
@keyframes hop { 50% { translate: 0 -9px; scale: 0.98 1.03 } }
@keyframes shiver { 25% { rotate: 3deg } 75% { rotate: -2deg } }
