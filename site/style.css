@import "stet/look";

/* The buttons have the water's blue. The build works out a palette, so it can't take a variable. */
@palette { color: #38a9f5; gray: cool }

:root {
  --font-size: 14px;
  --radius: 8px;

  /* Every lane has the same margins, so one time of day lines up all the way down. */
  --lane-head: 8.5rem;
  --lane-tail: 3.25rem;
}

/*
  Each thing has one color, whether it's in a chart, a legend or the timetable. The other sheets
  only name these, and the end of this one changes them for paper and high contrast. The few tints
  that are mixed from a --bright color are the same in every look. A tint's odd percentage is a
  whole number of 255ths.
*/
:root {
  --backdrop: #0a0e17;
  --grid: #ffffff12;
  --track: #ffffff07;
  --faint: #566178;
  --cursor: #ffffff14;
  --cursor-edge: #ffffff45;

  --demand: #ffc857;
  --served: #2b3548;
  --surge: #ff8a3d;
  --on-curve: #0a0e17;

  --bright-supply: #6ee7b7;
  --supply: var(--bright-supply);
  --protected-name: var(--supply);
  --protected-note: color-mix(in srgb, var(--supply) 69.0196%, transparent);
  --protected-wash: color-mix(in srgb, var(--bright-supply) 5.8824%, transparent);

  --bright-water: #38a9f5;
  --water: var(--bright-water);
  --water-surface: #7cc8fb;
  --water-deep: #1a6fb0;
  --water-wash: color-mix(in srgb, var(--bright-water) 9.0196%, transparent);

  --off: #8f7ff0;
  --off-in-town: #ab9fff;
  --turn: var(--off);
  --on-turn: #120c33;

  --short: #ff4d6a;
  --short-stripe: color-mix(in srgb, var(--short) 43.9216%, transparent);
  --short-column: #64283c;
  --short-in-town: #ff93a5;
  --on-short: #2b040c;

  --next: #b9c6dc;
  --next-opacity: 0.55;
  --best: white;
  --best-edge: #ffffff70;
  --best-wash: #ffffff10;

  --bright-locked: #c9d3e6;
  --locked: var(--bright-locked);
  --locked-hatch: color-mix(in srgb, var(--locked) 14.902%, transparent);
  --locked-in-legend: color-mix(in srgb, var(--bright-locked) 50.1961%, transparent);

  --building: #0a0e19;
  --caption: var(--building);
  --window-lit: #ffd97a;
  --window-dark: #171d2e;
}

.demand { --tone: var(--demand) }
.supply { --tone: var(--supply) }
.release { --tone: var(--water) }
.served { --tone: var(--served) }
.surge { --tone: var(--surge) }
.off { --tone: var(--off) }
.short { --tone: var(--short) }
.next { --tone: var(--next) }

html, body { background: var(--backdrop) }

.page {
  --card: #111725;
  --popover: #182033;
  --secondary: #232d44;
  --accent: #232d44;
  --border: #252e42;

  display: grid;
  grid-template-columns: minmax(0, 1fr);
  gap: 0.75rem;
  max-width: 110rem;
  margin-inline: auto;
  padding: 0.75rem 1.25rem 1.5rem;
  background: none;
}

main {
  display: grid;
  grid-template: "board totals" auto "board side" 1fr / minmax(0, 1fr) 24rem;
  gap: 0.75rem;
  align-items: start;
}

.totals { grid-area: totals }
.board { grid-area: board }
.side { grid-area: side }

.board, .side {
  display: grid;
  grid-template-columns: minmax(0, 1fr);
  gap: 0.75rem;
}

.card { padding: 0.875rem 1rem }

h2 { font-size: 0.9375rem }

h2 small {
  color: var(--muted-foreground);
  font-size: 0.75rem;
  font-weight: 400;
}

.lane {
  display: grid;
  grid-template-columns: var(--lane-head) minmax(0, 1fr) var(--lane-tail);
}

.plot { position: relative }

.plot > svg {
  position: absolute;
  inset: 0;
  width: 100%;
  height: 100%;
}

.curve {
  fill: none;
  stroke: var(--tone);
  stroke-width: 2.25;
  stroke-linejoin: round;
  vector-effect: non-scaling-stroke;
}

.legend {
  display: flex;
  flex-wrap: wrap;
  gap: 0.25rem 0.875rem;
  margin: 0;
  padding: 0;
  color: var(--muted-foreground);
  font-size: 0.75rem;
  list-style: none;
}

.lane .legend {
  flex-direction: column;
  margin-top: 0.4rem;
}

.legend li {
  display: flex;
  gap: 0.45rem;
  align-items: center;
  margin: 0;
}

.legend li::before {
  content: "";
  width: 0.75rem;
  height: 0.75rem;
  border-radius: 2px;
  background: var(--tone);
}

.legend :is(.demand, .supply)::before { height: 3px }

/* The sum's fields are at the right in every layout, so notices stay to the left of them. */
.toasts {
  --toasts-inset: auto auto 1rem 1rem;

  max-width: calc(100% - 8rem);
}

@media (width < 68rem) {
  main { grid-template: "totals" "board" "side" / minmax(0, 1fr) }
}

@media (44rem <= width < 68rem) {
  .side { grid-template-columns: repeat(2, minmax(0, 1fr)) }
  .town { grid-row: span 2; align-self: start }
}

/* On a phone, a chart's heading goes above it, so that the chart has the whole width. */
@media (width < 44rem) {
  :root {
    --lane-head: 0.5rem;
    --lane-tail: 1.75rem;
  }

  .page { padding-inline: 0.5rem }
  .card { padding-inline: 0.625rem }

  .lane > header {
    grid-column: 1 / -1;
    margin-bottom: 0.75rem;
  }

  .lane > .plot { grid-column: 2 }
  .lane .legend { flex-direction: row }
}

/* These are the same things' colors against white. */
@media print, (forced-colors: active) and (prefers-color-scheme: light) {
  :root {
    --demand: #946200;
    --supply: #0b7350;
    --water: #0b6cb5;
    --served: #d5dae4;
    --surge: #bd4d08;
    --off: #5b49c9;
    --short: #c81e3c;
    --next: #566178;
    --locked: #566178;
    --grid: #00000030;
  }
}

/* On paper and in high contrast, the marks that matter are solid. */
@media print, (forced-colors: active) {
  :root {
    --protected-note: var(--supply);
    --on-turn: Canvas;
    --short-stripe: var(--short);
    --on-short: Canvas;
    --next-opacity: 1;
    --best: CanvasText;
    --best-edge: CanvasText;
    --locked-hatch: #80808060;
  }
}

@media (forced-colors: active) {
  :root {
    --protected-name: HighlightText;
    --turn: CanvasText;
  }

  /* High contrast would drop these backgrounds, and fill in the room for a bar's mark. */
  .legend li::before, .locked-hours, .track, .shortfall, .tank div, .worths button {
    forced-color-adjust: none;
  }
}

/* The turns and the bars are backgrounds, so those are always printed, and the rest are white. */
@media print {
  :root {
    --backdrop: white;
    --off-in-town: var(--off);
    --short-column: #f0b3be;
    --short-in-town: var(--short);
    --caption: none;
  }

  .page {
    --card: white;
    --popover: white;
    --secondary: #e8ebf1;
    --accent: #e8ebf1;
    --border: #b4bbc9;

    print-color-adjust: exact;
  }

  /* The sky's color is set on the element, so it takes important rules to clear it at once. */
  .town {
    background: none !important;
    transition: none !important;
  }

  /* On a timetable that's pinned up, the stripe could be taken for an outage. */
  .cursor { display: none }

  /* The timetable stays on one sheet. A grid's rows can overlap when one is moved to the next. */
  .page, main, .board { display: block }
  main, .board, .outages, .side { margin-top: 0.75rem }
  .lane, .outages, .side { break-inside: avoid }
}
