/* Each of the three parts grows by its width in the chart's units, so they share one scale. */
#chart-frame { display: flex; align-items: start; user-select: none }
#chart-frame > * { flex-basis: 0; min-width: 0 }
#chart-days { overflow-x: auto }
.chart { display: block; width: 100%; max-width: none }
.axis { overflow: visible }
.more { margin: 0.3rem 0 0; font-size: 0.8rem }
text { font-size: 12px; fill: var(--muted-foreground); dominant-baseline: middle }
text.day { font: 22px var(--font-heading); fill: var(--foreground) }
.house { font: 15px var(--font-heading); fill: var(--side) }
.house.long { font-size: 11px }
.house.odd { text-anchor: end }
.road { stroke: var(--foreground); stroke-width: 3 }
.hour { stroke: var(--border) }
.now { stroke: var(--foreground) }

.band {
  fill: var(--side);
  fill-opacity: 0.16;
  stroke: var(--side);
  cursor: ew-resize;
  touch-action: none;
}

.band:hover { fill-opacity: 0.24 }
.paved polygon { fill: var(--foreground); fill-opacity: 0.22; stroke: var(--side); stroke-width: 3 }
.paved text { font-weight: 700; fill: var(--foreground) }
polygon.outline { fill: none; stroke: var(--side); stroke-dasharray: 4 5; opacity: 0.7 }

/* A stroke has its side's color while it's clear, since only that side's band can block it.
   stroke_shape.stet leaves room for the three sizes that are named here, so change those in both. */
.stroke { cursor: pointer }
.stroke.clear { color: var(--side) }
.stroke.parked { color: var(--muted-foreground) }
.stroke text { font-weight: 700; font-size: 13px; fill: currentColor } /* label_size */
.reach { fill: transparent }
.mark { fill: var(--background); stroke: currentColor; stroke-width: 1.5 }
.promised .mark { fill: currentColor }
.parked .mark { stroke-dasharray: 2 2 }
.stroke:hover .mark { stroke-width: 3 } /* thickest_outline */

/* A label blots out any that's under it, so that two can't be read as one. */
.crowded text {
  paint-order: stroke;
  stroke: var(--background);
  stroke-width: 8; /* label_halo */
  stroke-linejoin: round;
}

.legend {
  display: flex;
  flex-wrap: wrap;
  gap: 0.25rem 1.25rem;
  margin: 0.5rem 0 0;
  padding: 0;
  list-style: none;
  font-size: 0.8rem;
  color: var(--muted-foreground);
}

.legend li { margin: 0 }

.legend i {
  display: inline-block;
  width: 1.4rem;
  height: 7px;
  margin-inline-end: 0.4rem;
  border: 1.5px solid;
}

.legend .promised { background: currentColor }
.legend .parked { border-style: dotted }
.legend .outline { height: 4px; border-style: dashed none none }
.legend .done { height: 10px; background: color-mix(in srgb, var(--foreground) 22%, transparent) }
.legend .hint { flex-basis: 100%; font: italic 0.95rem/1.4 var(--font-heading) }
