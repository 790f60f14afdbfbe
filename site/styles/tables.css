/* The apply chart and the table of speeds. */
.panel th, .panel td { height: 36px; padding: 2px 8px; }

.chart th { padding-block: 6px; line-height: 1.2; vertical-align: bottom; }
.chart th, .chart th * { white-space: normal; }
.chart .tick, .chart th:not(:first-child, :nth-last-child(-n + 2)) { text-align: center; }
.chart .tick input { width: 18px; height: 18px; margin: 0; vertical-align: middle; cursor: pointer; }
.chart tr:has(.shown) { --row-background: var(--selected); }

.gear-name { width: 7.5rem; height: 28px; min-height: 0; border-color: transparent; background: none; box-shadow: none; font-weight: 600; }
.gear-name:hover { border-color: var(--input); }

.ratio { white-space: nowrap; }
.ratio .muted { display: inline-block; min-width: 3.6em; }
