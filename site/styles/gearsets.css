/* The gearsets' cards. */
.gearsets { display: grid; grid-template-columns: repeat(auto-fill, minmax(140px, 1fr)); align-items: start; gap: 16px; }
.gearset { display: grid; grid-template-columns: minmax(0, 1fr); gap: 8px; }
.gearset h3 { font-size: 0.95rem; overflow-wrap: anywhere; }
.teeth { display: grid; grid-template-columns: 1fr 1fr; gap: 8px; }
.teeth label { margin: 0; }
.teeth input, .gearset select { width: 100%; min-width: 0; }

.porthole { padding: 10px; border-radius: 12px; background: var(--stage); print-color-adjust: exact; }
.turning-gears { display: block; width: 100%; }
.turning-gears.unsettled { opacity: 0.45; }
.turning-gears :is(.idle, .driving, .holding) { fill: var(--tone); }
.turning-gears .hole { fill: var(--stage); }
.turning-gears .planet { fill: #c5d0de; }
.turning-gears polygon { fill: none; stroke: color-mix(in srgb, var(--tone) 75%, black); }

@keyframes spin { to { transform: rotate(1turn); } }

@media (prefers-reduced-motion: no-preference) {
  .spin { animation: spin linear infinite; }
  .spin.backward { animation-direction: reverse; }
}

.paused :is(.spin, .net .current) { animation-play-state: paused; }
