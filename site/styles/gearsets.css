/* The gearsets' cards. */
.gearsets { display: flex; flex-wrap: wrap; gap: 1px; padding-top: 1px; background: var(--steel); }

.gearset {
  display: flex;
  flex: 1 1 170px;
  flex-wrap: wrap;
  align-items: center;
  align-content: start;
  justify-content: center;
  gap: 10px 16px;
  padding: 14px 10px;
  background: var(--stage);
}

.gearset > div { display: grid; grid-template-columns: 150px; gap: 6px; }
.gearset h2 { font-size: 0.95rem; overflow-wrap: anywhere; }
.gearset :is(input, select) { width: 100%; min-width: 0; background-color: var(--steel); }
.teeth { display: grid; grid-template-columns: 1fr 1fr; gap: 6px; }
.teeth label { gap: 2px; margin: 0; color: var(--faint); }

.turning-gears { width: 148px; }
.turning-gears.unsettled { opacity: 0.45; }
.turning-gears :is(.idle, .driving, .holding) { fill: var(--tone); }
.turning-gears .hole { fill: var(--stage); }
.turning-gears .planet { fill: #c5d0de; }
.turning-gears polygon { fill: none; stroke: color-mix(in srgb, var(--tone) 75%, black); }

@keyframes spin { to { transform: rotate(1turn); } }

@media (prefers-reduced-motion: no-preference) {
  .spin { animation: spin linear infinite; }
  .spin.backward { animation-direction: reverse; }
}

.paused .spin { animation-play-state: paused; }
