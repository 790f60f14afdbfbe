/* The tools, and the diagram while it's being drawn on. */
.toolbox { display: flex; flex-wrap: wrap; align-items: center; gap: 6px; padding: 8px 12px; border-block: 1px solid var(--steel); }
.toolbox button { padding-inline: 10px; border-color: transparent; background: var(--steel); color: var(--chalk); }
.toolbox button:hover { background: #2b3c52; }
.toolbox button[aria-pressed=true] { background: var(--chalk); color: var(--stage); }

/* The hint has a line to itself, so the diagram doesn't move when it changes. */
.toolbox .hint { flex-basis: 100%; color: var(--pick); }

.tools { display: flex; flex-wrap: wrap; gap: 4px; margin-inline-end: auto; }
.tools svg { width: 22px; height: 22px; fill: none; stroke: currentColor; stroke-width: 3.5; }

.handle { cursor: crosshair; outline: none; }
.handle rect:not(.planet) { stroke: var(--pick); }
.handle:is(:hover, :focus-visible, [aria-pressed=true]) rect:not(.planet) { fill: #17594a; stroke-width: 4; }
.handle .planet { pointer-events: none; }

.rubber-band { stroke: var(--pick); stroke-width: 2.5; stroke-dasharray: 6 5; pointer-events: none; }
