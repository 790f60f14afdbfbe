/* The page's frame, and the dark stage that the diagram stands on. */
:root {
  --font-size: 14px;
  --stage: #111a26;
  --steel: #1f2c3d;
  --steel-lit: #2b3c52;
  --idle: #66788f;
  --faint: #9cadc2;
  --chalk: #e4ebf3;
  --power: #ffb02e;
  --held: #58b7ff;
  --fault: #ff6b6b;
  --pick: #5fe0b7;
}

html, body { background: light-dark(#f1f3f7, #090d13); }

.app { max-width: 1640px; margin-inline: auto; padding: 0 20px 40px; }

:where(.app) :where(h1, h2, h3, p, hgroup) { margin: 0; }

main { display: grid; grid-template-columns: minmax(0, 1fr); gap: 16px; }

@media (width >= 1050px) {
  main { grid-template: auto auto 1fr / minmax(0, 1fr) 350px; align-items: start; }
  main > aside { grid-area: 1 / 2 / -1; }
}

.panel {
  display: grid;
  grid-template-columns: minmax(0, 1fr);
  align-content: start;
  gap: 12px;
  padding: 16px 18px;
  border: 1px solid var(--border);
  border-radius: 14px;
  background: var(--card);
}

.panel header {
  display: flex;
  flex-wrap: wrap;
  align-items: center;
  justify-content: space-between;
  gap: 8px;
}

aside [role=tablist] { margin: -6px 0 0; }
aside [role=tab] { flex: 1; justify-content: center; font-weight: 600; }

aside [role=tabpanel] {
  display: grid;
  grid-template-columns: minmax(0, 1fr);
  gap: 12px;
  margin: 0;
  padding: 0;
}

.panel h2 { font-size: 1.05rem; }
.divided { padding-top: 14px; border-top: 1px solid var(--border); }

.top-bar { display: flex; flex-wrap: wrap; align-items: center; gap: 8px; padding-block: 12px; }

.top-bar h1 {
  display: flex;
  align-items: center;
  gap: 8px;
  margin-inline-end: 12px;
  font-size: 1.25rem;
}

.top-bar h1 svg { color: var(--primary-text); }

.top-bar .row { --gap: 2px; }

.job-menu span {
  overflow: hidden;
  max-width: min(22rem, 52vw);
  text-overflow: ellipsis;
  white-space: nowrap;
}

@media (width < 1200px) { .tagline { display: none; } }

@media (width < 700px) {
  .app { padding-inline: 8px; }
  .top-bar { column-gap: 4px; }
  .top-bar h1 { order: -2; margin: 0; }
  .top-bar .row { order: -1; }
}

.unreadable { display: flex; flex-wrap: wrap; align-items: center; gap: 8px; margin-block: 0 12px; }
.unreadable p { flex: 1 1 18rem; }

.stage {
  overflow: hidden;
  border-radius: 14px;
  background: var(--stage);
  color: var(--chalk);
  print-color-adjust: exact;
}

.stage footer {
  display: flex;
  flex-wrap: wrap;
  align-items: center;
  justify-content: space-between;
  gap: 8px 24px;
  padding: 12px 18px;
  border-top: 1px solid var(--steel);
}

.shifter {
  display: flex;
  gap: 6px;
  overflow-x: auto;
  margin: 0;
  padding: 12px;
  border: 0;
  box-shadow: none;
}

.shifter [role=tab] {
  display: grid;
  flex: 1 0 0;
  min-width: max-content;
  justify-items: center;
  gap: 0;
  height: auto;
  max-width: 180px;
  margin: 0;
  padding: 6px 12px;
  border: 0;
  border-radius: 8px;
  background: var(--steel);
  box-shadow: none;
  color: var(--chalk);
}

.shifter [role=tab]:hover { background: var(--steel-lit); }
.shifter [role=tab][aria-selected=true] { background: var(--power); color: #221500; }
.shifter small { color: inherit; font-variant-numeric: tabular-nums; opacity: 0.85; }
.shifter [aria-selected=false] .no-drive { color: var(--fault); opacity: 1; }
.stage [role=tabpanel] { margin: 0; padding: 0; }

.readout { display: flex; flex-wrap: wrap; align-items: baseline; gap: 0 12px; }
.readout strong { color: var(--power); font-size: 1.35rem; font-variant-numeric: tabular-nums; }
