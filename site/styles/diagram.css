/* The stick diagram. Each symbol takes its colors from --tone. */
.diagram { display: block; width: 100%; user-select: none; }
.diagram path { fill: none; stroke-linejoin: round; }
.diagram text { fill: var(--chalk); font-size: 12.5px; text-anchor: middle; dominant-baseline: central; }
.diagram .caption { fill: #93a4ba; font-size: 11.5px; font-weight: 600; letter-spacing: 0.08em; text-transform: uppercase; }

.centerline { stroke: #33445b; stroke-dasharray: 18 5 3 5; }
.case { --tone: var(--idle); }
.case path, .case rect { stroke: var(--tone); stroke-width: 1.5; }

.net .gap { stroke: var(--stage); stroke-width: 10; }
.net .wire { stroke: var(--idle); stroke-width: 2.5; }
.net .joint { fill: var(--chalk); }

.element, .point { --tone: var(--idle); }
.element.applied { --tone: var(--power); }
.element.applied.grounded { --tone: var(--held); }
.element path { stroke: var(--tone); stroke-width: 2.5; }
.element rect { fill: transparent; }
.element.applied rect { fill: color-mix(in srgb, var(--tone) 18%, transparent); }
.element text { fill: #93a4ba; font-size: 12px; }
.element.applied text { fill: var(--tone); }

.point rect { fill: color-mix(in srgb, var(--tone) 20%, var(--stage)); stroke: var(--tone); stroke-width: 2; }
.point .planet { fill: var(--steel); stroke: var(--idle); stroke-width: 1.5; }
