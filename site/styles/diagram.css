/* The stick diagram. Each symbol takes its colors from --tone. */
.diagram { display: block; width: 100%; user-select: none; }
.diagram path { fill: none; stroke-linejoin: round; }

.diagram text {
  fill: var(--chalk);
  font-size: 12.5px;
  text-anchor: middle;
  dominant-baseline: central;
}

.diagram .caption {
  fill: var(--faint);
  font-size: 11.5px;
  font-weight: 600;
  letter-spacing: 0.08em;
  text-transform: uppercase;
}

/* This keeps the zoom buttons off the output, and gives a phone's frame some height to zoom into. */
.diagram-margin { width: 100vw; max-width: 100%; padding-bottom: 26px; }
@media (width < 700px) { .diagram-margin { padding-block: 40px 64px; } }

.centerline { stroke: #33445b; stroke-dasharray: 18 5 3 5; }
.case { --tone: var(--idle); }
.case path, .case rect { stroke: var(--tone); stroke-width: 1.5; }

.net { pointer-events: none; }
.net .gap { stroke: var(--stage); stroke-width: 13; stroke-linecap: square; }
.net .wire { stroke: var(--idle); stroke-width: 2.5; }
.net .loaded { stroke: var(--tone); stroke-width: 5; stroke-linecap: round; }
.net .current { stroke: #5c3500; stroke-width: 2.5; stroke-dasharray: 5 15; }
.net .joint { fill: var(--chalk); }

.idle { --tone: var(--idle); }
.driving { --tone: var(--power); }
.holding { --tone: var(--held); }
.applied.idle { --tone: var(--chalk); }

.element path { stroke: var(--tone); stroke-width: 2.5; }
.element rect { fill: transparent; }
.element.applied rect { fill: color-mix(in srgb, var(--tone) 18%, transparent); }
.element text { fill: var(--faint); font-size: 12px; }
.element.applied text { fill: var(--tone); }

.point rect {
  fill: color-mix(in srgb, var(--tone) 20%, var(--stage));
  stroke: var(--tone);
  stroke-width: 2;
}

.point .planet { fill: var(--steel); stroke: var(--idle); stroke-width: 1.5; }

/* The diagram while it's being drawn on. */
.handle { cursor: crosshair; outline: none; }
.handle rect:not(.planet) { stroke: var(--pick); }

.handle:is(:hover, :focus-visible, [aria-pressed=true]) rect:not(.planet) {
  fill: #17594a;
  stroke-width: 4;
}

.handle .planet { pointer-events: none; }

.rubber-band {
  stroke: var(--pick);
  stroke-width: 2.5;
  stroke-dasharray: 6 5;
  pointer-events: none;
}

/* This is wider than its wire, to be easy to click, and glows when its part is marked. */
.halo { stroke: transparent; stroke-width: 14; stroke-linecap: round; cursor: pointer; }
.halo.marked { stroke: color-mix(in srgb, var(--pick) 45%, transparent); }
.halo:focus { outline: none; }
.halo:focus-visible { stroke: var(--pick); }

.element { cursor: pointer; }
.element:not(:focus-visible) { outline: none; }
.element:hover rect { stroke: var(--idle); }
.diagram .marked rect { stroke: var(--pick); stroke-width: 3; }

/* A part that's supposed to have failed. */
.diagram .failed:is(.element, .point) { --tone: var(--fault); }
.element.failed text { fill: var(--fault); text-decoration: line-through; }
.net .wire.failed, .element.shaft.failed path {
  stroke: var(--fault);
  stroke-width: 5;
  stroke-dasharray: 9 6;
}

.legend {
  display: flex;
  gap: 14px;
  margin: 0;
  padding: 0;
  list-style: none;
  color: var(--faint);
  font-size: 0.8rem;
}

.legend li { margin: 0; }

.legend li::before {
  content: "";
  display: inline-block;
  width: 16px;
  height: 4px;
  margin-inline-end: 6px;
  border-radius: 2px;
  background: var(--tone);
  vertical-align: middle;
}

/* A dash and its gap are as long as one cell, so the dashes run on from each cell to the next. */
@keyframes flow { to { stroke-dashoffset: -20; } }

@media (prefers-reduced-motion: no-preference) {
  .net .current { animation: flow 0.7s linear infinite; }
}

.paused .net .current { animation-play-state: paused; }
