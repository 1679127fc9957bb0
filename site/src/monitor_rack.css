h2 {
  display: flex;
  flex-direction: column;
  justify-content: center;
  height: var(--above-lanes);
  padding-inline: 0.9rem;
}

h2 small { margin: 0; }

.monitor {
  display: grid;
  align-content: center;
  gap: 0.15rem;
  height: var(--lane-height);
  min-width: 0;
  margin: 0;
  padding: 0 0.9rem;
  border: 0;
  border-top: 1px solid var(--border);
  border-radius: 0;
}

.title {
  display: flex;
  align-items: center;
  gap: 0.45rem;
  white-space: nowrap;
}

.title strong { color: var(--alarm); }
.title small { margin-right: auto; color: var(--muted-foreground); }
.off strong { color: var(--muted-foreground); text-decoration: line-through; }
.priority { font: 600 0.8rem var(--mono); color: var(--muted-foreground); }

.wait, .progress {
  display: grid;
  grid-template-columns: 5.75rem minmax(0, 1fr);
  align-items: center;
  font-size: 0.8rem;
  font-variant-numeric: tabular-nums;
}

.wait :global(input) { width: 100%; height: 1.25rem; min-height: 0; margin: 0; accent-color: var(--alarm); }
.progress { grid-template-columns: 5.75rem minmax(0, 1fr) auto; }
.doing { color: var(--muted-foreground); }
.pips { display: flex; gap: 1px; }
.pips i { flex: 0 1 9px; height: 7px; border-radius: 1px; background: var(--border); }
.pips .lit { background: var(--bad); }

.run-now { height: 1.5rem; min-height: 0; margin-left: 0.4rem; padding: 0 0.45rem; font-size: 0.75rem; }
.asked { color: var(--alarm); box-shadow: inset 0 0 0 1px var(--alarm); }

/* On a phone the rows aren't beside their lanes, so they can make room for a finger. */
@media (width < 720px) {
  .monitor { height: auto; padding-block: 0.4rem; }
  .run-now { height: 2.5rem; }
}
