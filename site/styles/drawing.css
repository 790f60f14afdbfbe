/* The tools for drawing, and the list of parts. */
.toolbox {
  display: flex;
  flex-wrap: wrap;
  align-items: center;
  gap: 6px;
  padding: 8px 12px;
  border-block: 1px solid var(--steel);
}

.toolbox button {
  padding-inline: 10px;
  border-color: transparent;
  background: var(--steel);
  color: var(--chalk);
}

.toolbox button:hover { background: var(--steel-lit); }
.toolbox button[aria-pressed=true] { background: var(--chalk); color: var(--stage); }

/* The hint has a line to itself, so the diagram doesn't move when it changes. */
.toolbox .hint { flex-basis: 100%; color: var(--pick); }

.tools { display: flex; flex-wrap: wrap; gap: 4px; margin-inline-end: auto; }
.tools svg { width: 22px; height: 22px; fill: none; stroke: currentColor; stroke-width: 3.5; }

.first-steps {
  display: grid;
  gap: 4px;
  margin: 0;
  padding: 12px 12px 12px 30px;
  border-radius: 10px;
  background: var(--warning-soft);
}

.parts {
  display: grid;
  grid-template-columns: minmax(0, 1fr);
  margin: 0 -8px;
  padding: 0;
  outline: none;
  list-style: none;
}

.parts li { margin: 0; border-radius: 8px; }
.parts li:hover, .parts li:has([aria-expanded=true]) { background: var(--muted); }

.parts .plain {
  display: flex;
  flex-wrap: wrap;
  align-items: baseline;
  justify-content: space-between;
  gap: 0 8px;
  width: 100%;
  padding: 7px 8px;
  text-align: start;
  overflow-wrap: anywhere;
}

.parts .weak-spot { margin-inline-end: auto; }

.part-fields { display: grid; grid-template-columns: 1fr 1fr; gap: 8px; padding: 2px 8px 8px; }
.part-fields label { min-width: 0; margin: 0; }
.part-fields :is(input:not([type=checkbox]), select) { width: 100%; min-width: 0; }
.part-fields .direction { grid-column: 1 / -1; }
.part-fields .flag { grid-column: 1 / -1; justify-self: start; }
.part-fields button { grid-column: 1 / -1; justify-self: end; }
