/* The apply chart and the table of speeds. */
.panel tr { --row-background: var(--card); }
.panel thead th { background: var(--card); }
.panel th, .panel td { height: 36px; padding: 2px 8px; }

.chart th { padding-block: 6px; line-height: 1.2; vertical-align: bottom; }
.chart th, .chart th * { white-space: normal; }
.chart .tick, .chart th:not(:first-child, :nth-last-child(-n + 2)) { text-align: center; }

.chart .tick input {
  width: 18px;
  height: 18px;
  margin: 0;
  vertical-align: middle;
  cursor: pointer;
}

.chart .dot {
  display: inline-block;
  border: 6px solid var(--primary);
  border-radius: 50%;
  vertical-align: middle;
}

.chart tr:has(.shown) { --row-background: var(--selected); }

.gear-name {
  width: 7.5rem;
  height: 28px;
  min-height: 0;
  border-color: transparent;
  background: none;
  box-shadow: none;
  font-weight: 600;
}

.gear-name:hover { border-color: var(--input); }

.ratio { white-space: nowrap; }
.ratio .muted { display: inline-block; min-width: 3.6em; }

.speeds td { height: 30px; }
.speeds label { display: flex; align-items: center; gap: 8px; margin: 0; }
.speeds input { width: 6rem; }
.speeds .held { color: light-dark(#0b66b3, var(--held)); font-weight: 600; }
.speeds th:last-child { width: 40%; text-align: center; }

.speed-bar {
  background: linear-gradient(var(--input) 0 0) center / 1px 100% no-repeat;
  padding-block: 4px;
}

.speed-bar div {
  height: 8px;
  margin-left: 50%;
  border-radius: 0 4px 4px 0;
  background: var(--power);
  transition: width 0.25s;
}

.speed-bar.backward { scale: -1 1; }
.speed-bar.backward div { background: #9a7bea; }

@media (width < 700px) { .speeds tr > :last-child { display: none; } }
