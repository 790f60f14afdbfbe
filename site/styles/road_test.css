/* The road test's marks, and the suspects. */
.marks, .suspects, .cleared ul { display: grid; gap: 4px; margin: 0; padding: 0; list-style: none; }
.marks li, .suspects li, .cleared li { margin: 0; overflow-wrap: anywhere; }

.marks li, .braking-marks {
  display: grid;
  grid-template-columns: 1fr 4rem 5.8rem 4rem;
  align-items: center;
  gap: 4px;
}

.marks li { font-weight: 600; }
.marks li + li { padding-top: 4px; border-top: 1px solid var(--border); }
.marks small, .braking-marks { grid-column: 1 / -1; font-weight: 400; }
.braking-marks { grid-template-columns: 1fr 4.9rem 5.8rem; }
.braking-marks > span { font-size: 0.84rem; text-align: end; padding-inline-end: 4px; }
.marks button { padding-inline: 0; }
.marks button span::first-letter { text-transform: uppercase; }
.marks [aria-pressed=true] { color: var(--background); }

.marks :is(.works, .brakes)[aria-pressed=true] {
  border-color: var(--success);
  background: var(--success);
}

.marks :is(.slips, .lower_gear, .freewheels)[aria-pressed=true] {
  border-color: var(--destructive);
  background: var(--destructive);
}

.suspects { gap: 8px; }
.suspects:not(:has(li)) { display: none; }

.suspects li {
  display: grid;
  grid-template-columns: 1fr auto;
  align-items: start;
  gap: 4px 8px;
  padding: 10px 12px;
  border: 1px solid var(--border);
  border-radius: 10px;
}

.suspects li.fits { border-inline-start: 3px solid var(--destructive); }
.suspects h3 { font-size: 0.95rem; }
.suspects h3::before { content: attr(data-place) ". "; color: var(--muted-foreground); }
.suspects .badge { justify-self: end; }
.suspects .weak-spot { grid-column: 1 / -1; justify-self: start; }
.suspects .link { grid-column: 1 / -1; place-self: end; font-size: 0.84rem; }
.suspects p { grid-column: 1 / -1; color: var(--muted-foreground); font-size: 0.84rem; }

.cleared summary { color: var(--success); }

.advice, .undirected {
  display: grid;
  gap: 2px;
  padding: 10px 12px;
  border-radius: 10px;
  background: var(--warning-soft);
  font-size: 0.84rem;
  overflow-wrap: anywhere;
}

.advice h3 { font-size: 0.95rem; }
.undirected .link { justify-self: start; font-size: inherit; white-space: normal; text-align: start; }

.what-if {
  display: flex;
  align-items: center;
  justify-content: space-between;
  gap: 12px;
  min-height: 36px;
  margin-inline: 12px;
  padding: 3px 4px 3px 10px;
  border-radius: 8px;
  color: var(--faint);
}

.what-if.active {
  background: color-mix(in srgb, var(--fault) 22%, var(--stage));
  color: var(--chalk);
}
