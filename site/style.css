@import "stet/look";

@palette { color: #11707a }

:root {
  --air: light-dark(#1668b8, #72b4f5);
  --return: light-dark(#9a5a12, #e5a85c);
  --removal: light-dark(#7b45b5, #c39cf2);
  --replay: light-dark(#c2307c, #f58cc2);
  --desk: light-dark(#edf1f0, #0f1517);
}

/* Each control has one color, wherever it's mentioned. */
.air { --control: var(--air) }
.return_flow { --control: var(--return) }
.removal { --control: var(--removal) }

html, body { background: var(--desk) }

.top {
  position: sticky;
  top: 0;
  z-index: 5;
  display: flex;
  flex-wrap: wrap;
  align-items: center;
  gap: 0.3rem 0.5rem;
  padding: 0.55rem max(1rem, 50% - 49rem);
  background: var(--card);
  border-bottom: 1px solid var(--border);
}
h1 { margin: 0; font: 700 1.3rem Georgia, serif }

main {
  display: grid;
  grid-template-columns: minmax(0, 4fr) minmax(0, 3fr);
  grid-template-rows: auto 1fr;
  align-items: start;
  gap: 0.75rem;
  max-width: 100rem;
  margin: auto;
  padding: 0.75rem 1rem;
}
.column { display: grid; grid-template-columns: minmax(0, 1fr); gap: 0.75rem }
.charts { grid-row: span 2 }

.panel {
  padding: 0.8rem 1rem;
  background: var(--card);
  border: 1px solid var(--border);
  border-radius: 0.75rem;
}
.panel.flush { padding: 0; overflow: hidden }

/* Once the shift has begun, the picture only moves while the clock does. */
.paused svg * { animation-play-state: paused !important }

@media (prefers-reduced-motion: reduce) {
  svg * { animation-play-state: paused !important }
}

/* Where they fit, the charts stay in view beside whatever explains them. */
@media (min-width: 64.01rem) and (min-height: 46rem) {
  .charts { position: sticky; top: 4rem }
}

@media (max-width: 64rem) {
  main { grid-template-columns: minmax(0, 1fr); padding-inline: 0.5rem }
}

/* On a phone, the title scrolls away and only the clock stays. */
@media (max-width: 40rem) {
  .top { top: -4.3rem }
  h1 { flex-basis: 100% }
  .top > .ghost { padding-inline: 0 0.5rem }
}
