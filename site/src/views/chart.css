.chart { margin: 0; padding: 10px 12px 8px }
.gauges { display: flex; justify-content: space-between; margin: 0 0 2px; color: var(--moss); font-size: 1rem; font-weight: bold }
.water { color: var(--river) }
svg { display: block; width: 100% }
text { fill: var(--faint-ink); font-size: 13px }

.zone, .goal rect { stroke: var(--sheet); stroke-width: 2 }
.dish-dry { fill: #ebe1c8 }
.dish-low { fill: #e3e9df }
.dish-half { fill: #d0e2e4 }
.dish-full { fill: #b9d7e4 }
.goal rect { fill: #f6b68f }
.goal text { fill: #70230f; font-weight: bold }

.course { fill: none; stroke: var(--ink); stroke-width: 2; stroke-linejoin: round }
.supposed { stroke-dasharray: 4 3 }
.dive { fill: none; stroke: var(--river); stroke-width: 2; stroke-linecap: round }
.dive path { stroke-width: 3.5; stroke-dasharray: 0 6 }
.stop { fill: var(--kind); stroke: var(--ink); stroke-width: 1.5 }
.stop.kind-request { fill: var(--vermilion) }
.here { fill: #86b566; stroke: var(--ink); stroke-width: 1.5; stroke-linecap: round; transition: translate 0.5s }
.here ellipse { fill: #4db0e0 }

figcaption { min-height: 5.5rem; margin: 2px 0 0; color: var(--faint-ink); font-size: 0.88rem; line-height: 1.2 }
figcaption b { display: block; color: var(--ink); font-size: 0.95rem }
figcaption span { display: block; color: var(--ink) }

.strip { display: none; position: sticky; top: 0; z-index: 2; padding: 3px 10px 5px; border-color: var(--ink); line-height: 1.2 }
.room { display: grid; font-size: 0.88rem }
.room p, .room::before { grid-area: 1 / 1; margin: 0; line-height: 1.2 }
.room::before { content: attr(data-longest); padding-bottom: 1lh; font-weight: bold; visibility: hidden }
.strip b { display: block }
.strip i { float: right; color: var(--faint-ink) }

/* In one column the chart comes before the conversation, and its strip stays by the buttons. */
@media (width < 1080px) {
  .chart { order: -1 }
  .strip { display: block }
}
