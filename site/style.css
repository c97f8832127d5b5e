@import "stet/look";

@palette { color: #38a9f5; gray: cool }

:root {
  --font-size: 14px;
  --radius: 8px;

  --demand: #ffc857;
  --supply: #6ee7b7;
  --water: #38a9f5;
  --served: #2b3548;
  --surge: #ff8a3d;
  --off: #8f7ff0;
  --short: #ff4d6a;
  --next: #b9c6dc;
  --locked: #c9d3e6;
  --grid: #ffffff12;

  /* Every lane has the same margins, so one time of day lines up all the way down. */
  --lane-head: 8.5rem;
  --lane-tail: 3.25rem;
}

/* Each thing has one color, whether it's in a chart, a legend or the timetable. */
.demand { --tone: var(--demand) }
.supply { --tone: var(--supply) }
.release { --tone: var(--water) }
.served { --tone: var(--served) }
.surge { --tone: var(--surge) }
.off { --tone: var(--off) }
.short { --tone: var(--short) }

html, body { background: #0a0e17 }

.page {
  --card: #111725;
  --popover: #182033;
  --secondary: #232d44;
  --accent: #232d44;
  --border: #252e42;

  display: grid;
  grid-template-columns: minmax(0, 1fr);
  gap: 0.75rem;
  max-width: 110rem;
  margin-inline: auto;
  padding: 0.75rem 1.25rem 1.5rem;
  background: none;
}

main {
  display: grid;
  grid-template: "board totals" auto "board side" 1fr / minmax(0, 1fr) 24rem;
  gap: 0.75rem;
  align-items: start;
}

.totals { grid-area: totals }
.board { grid-area: board }
.side { grid-area: side }

.board, .side {
  display: grid;
  grid-template-columns: minmax(0, 1fr);
  gap: 0.75rem;
}

.card { padding: 0.875rem 1rem }

h2 { font-size: 0.9375rem }

h2 small {
  color: var(--muted-foreground);
  font-size: 0.75rem;
  font-weight: 400;
}

.lane {
  display: grid;
  grid-template-columns: var(--lane-head) minmax(0, 1fr) var(--lane-tail);
}

.plot { position: relative }

.plot > svg {
  position: absolute;
  inset: 0;
  width: 100%;
  height: 100%;
}

.curve {
  fill: none;
  stroke: var(--tone);
  stroke-width: 2.25;
  stroke-linejoin: round;
  vector-effect: non-scaling-stroke;
}

.legend {
  display: flex;
  flex-wrap: wrap;
  gap: 0.25rem 0.875rem;
  margin: 0;
  padding: 0;
  color: var(--muted-foreground);
  font-size: 0.75rem;
  list-style: none;
}

.lane .legend {
  flex-direction: column;
  margin-top: 0.4rem;
}

.legend li {
  display: flex;
  gap: 0.45rem;
  align-items: center;
  margin: 0;
}

.legend li::before {
  content: "";
  width: 0.75rem;
  height: 0.75rem;
  border-radius: 2px;
  background: var(--tone);
}

.legend :is(.demand, .supply)::before { height: 3px }

/* The sum's fields are at the right in every layout, so notices stay to the left of them. */
.toasts {
  --toasts-inset: auto auto 1rem 1rem;

  max-width: calc(100% - 8rem);
}

@media (width < 68rem) {
  main { grid-template: "totals" "board" "side" / minmax(0, 1fr) }
}

@media (44rem <= width < 68rem) {
  .side { grid-template-columns: repeat(2, minmax(0, 1fr)) }
  .town { grid-row: span 2; align-self: start }
}

/* On a phone, a chart's heading goes above it, so that the chart has the whole width. */
@media (width < 44rem) {
  :root {
    --lane-head: 0.5rem;
    --lane-tail: 1.75rem;
  }

  .page { padding-inline: 0.5rem }
  .card { padding-inline: 0.625rem }

  .lane > header {
    grid-column: 1 / -1;
    margin-bottom: 0.75rem;
  }

  .lane > .plot { grid-column: 2 }
  .lane .legend { flex-direction: row }
}

/* These are the same things' colors against white. */
@media print, (forced-colors: active) and (prefers-color-scheme: light) {
  :root {
    --demand: #946200;
    --supply: #0b7350;
    --water: #0b6cb5;
    --served: #d5dae4;
    --surge: #bd4d08;
    --off: #5b49c9;
    --short: #c81e3c;
    --next: #566178;
    --locked: #566178;
    --grid: #00000030;
  }
}

/* The turns and the bars are backgrounds, so those are always printed, and the rest are white. */
@media print {
  html, body { background: white }

  .page {
    --card: white;
    --popover: white;
    --secondary: #e8ebf1;
    --accent: #e8ebf1;
    --border: #b4bbc9;

    print-color-adjust: exact;
  }

  /* The timetable stays on one sheet. A grid's rows can overlap when one is moved to the next. */
  .page, main, .board { display: block }
  main, .board, .outages, .side { margin-top: 0.75rem }
  .lane, .outages, .side { break-inside: avoid }
}

@media (forced-colors: active) {
  .legend li::before { forced-color-adjust: none }
}
