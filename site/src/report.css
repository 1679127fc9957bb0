.cuts { --finding: var(--bad); }
.cycles { --finding: var(--cycle); }
.units { --finding: var(--caution); }

ul { margin: 0; padding: 0; list-style: none; }
li { margin: 0; }

.tallies { display: flex; flex-wrap: wrap; align-items: baseline; gap: 0.35rem; }
.tallies::before { content: "So far"; font-size: 0.82rem; color: var(--muted-foreground); }

.tallies li {
  padding: 0.15rem 0.6rem;
  border-radius: 1rem;
  background: var(--muted);
  color: var(--muted-foreground);
  font-size: 0.82rem;
  font-variant-numeric: tabular-nums;
}

.tallies .any { background: color-mix(in srgb, var(--finding) 18%, transparent); color: var(--finding); }

.report {
  display: grid;
  grid-template-columns: repeat(auto-fit, minmax(min(19rem, 100%), 1fr));
  gap: 0.75rem;
}

section { padding: 0.75rem 0.5rem; }
section > ul { max-height: 16rem; overflow-y: auto; }
h2, h3, p { margin: 0 0.4rem 0.4rem; }
h2 { color: var(--finding); }
h3 { margin-top: 0.6rem; font-size: 0.85rem; }
h3, p, small, time { color: var(--muted-foreground); }

button {
  display: flex;
  align-items: baseline;
  justify-content: flex-start;
  gap: 0.7rem;
  width: 100%;
  padding: 0.25rem 0.4rem;
  border-radius: 6px;
  outline-offset: -2px;
  text-align: left;
  white-space: normal;
  cursor: pointer;
}

button:hover { background: var(--secondary); }
time { font: 0.82rem var(--mono); }
b { color: var(--alarm, inherit); font-weight: 600; }
small { display: block; }

/* This matches the tag on the cycle's frames in the timeline. */
.tag {
  padding: 1px 4px;
  border-radius: 4px;
  background: var(--cycle);
  color: var(--background);
  font-size: 0.75rem;
  font-weight: 700;
  white-space: nowrap;
}

.ahead:not(:hover, :focus-within) { opacity: 0.75; }

@media (width < 1400px) {
  .tallies::before { content: none; }
  .tallies li { padding-inline: 0.45rem; font-size: 0.78rem; }
}
