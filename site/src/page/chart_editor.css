.chart-heading { display: flex; align-items: center; gap: 4px; }
.chart-heading h2 { flex: 1; flex-direction: column; line-height: 1.25; }
.chart-heading button { padding-inline: 0.5rem; }

.axes {
  display: grid;
  grid-template: ". heat" auto "pressure chart" auto / auto 1fr;
  gap: 3px;
  font-size: 0.7rem;
  line-height: 1.2;
  color: var(--muted-foreground);
}

.heat-axis, .pressure-axis { display: flex; justify-content: space-between; }
.heat-axis { grid-area: heat; }
.pressure-axis { grid-area: pressure; writing-mode: vertical-lr; }

.chart {
  grid-area: chart;
  width: 100%;
  height: auto;
  border-radius: 4px;
  cursor: crosshair;
  touch-action: none;
}

.chart[aria-disabled=true] { opacity: 1; cursor: not-allowed; }

/* The tiles and swatches take their colors from picture/inks.stet. */
.tile { stroke: #070b1a; stroke-opacity: 0.35; stroke-width: 0.06; }
.swatch { width: 0.7rem; height: 0.7rem; border-radius: 2px; box-shadow: 0 0 0 1px #fff4; }

.dot { fill: white; opacity: 0.85; }
.probe { fill: #070b1a80; stroke: #ffd166; stroke-width: 0.25; }

.cursor { display: none; fill: none; stroke: white; stroke-width: 0.2; }
.chart:focus-visible .cursor { display: inline; }

.drawing { grid-column: 1 / -1; }

/* On a phone, this leaves room at the sides to scroll the panel without drawing. */
.axes { width: min(100%, 308px); justify-self: center; }
