/* The gearsets' cards. */
.gearsets { display: grid; grid-template-columns: repeat(auto-fill, minmax(140px, 1fr)); align-items: start; gap: 16px; }
.gearset { display: grid; grid-template-columns: minmax(0, 1fr); gap: 8px; }
.gearset h3 { font-size: 0.95rem; overflow-wrap: anywhere; }
.teeth { display: grid; grid-template-columns: 1fr 1fr; gap: 8px; }
.teeth label { margin: 0; }
.teeth input, .gearset select { width: 100%; min-width: 0; }
