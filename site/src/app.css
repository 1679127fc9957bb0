.console {
  max-width: 110rem;
  margin-inline: auto;
  padding: 0 1.25rem 3rem;
}

main, .bridge {
  display: grid;
  grid-template-columns: minmax(0, 1fr);
  gap: 0.75rem;
}

.bridge { grid-template-columns: 21rem minmax(0, 1fr); }
.probe { display: flex; flex-direction: column; overflow: hidden; }

.masthead {
  display: flex;
  flex-wrap: wrap;
  align-items: center;
  gap: 0.5rem 0.75rem;
  padding-block: 0.75rem;
  color: var(--primary-text);
}

.masthead select { width: auto; }

h1 {
  margin: 0 0.75rem 0 0;
  font-size: 1.25rem;
  letter-spacing: 0.14em;
  text-transform: uppercase;
}

h1 small {
  margin-left: 0.75rem;
  font-size: 0.875rem;
  font-weight: 400;
  letter-spacing: 0;
  text-transform: none;
  color: var(--muted-foreground);
}

.briefing {
  display: flex;
  flex-wrap: wrap;
  align-items: center;
  justify-content: space-between;
  gap: 0.75rem 2rem;
}

.briefing p {
  flex: 1 1 26rem;
  max-width: 56rem;
  margin: 0;
  font-size: 1.05rem;
}

.outcome {
  display: grid;
  flex: 0 1 26rem;
  padding: 0.4rem 0.9rem;
  border-radius: var(--radius);
  background: color-mix(in srgb, var(--tone) 14%, transparent);
}

.outcome small { color: var(--muted-foreground); }
.outcome strong { color: var(--tone); }

.flight > header {
  display: flex;
  flex-wrap: wrap;
  align-items: center;
  justify-content: space-between;
  gap: 0.5rem 1rem;
  padding: 0.6rem 0.9rem;
}

/* The monitors and the timeline share these heights, so that their rows line up. */
.lanes {
  --above-lanes: 3.5rem;
  --lane-height: 4.9rem;

  display: grid;
  grid-template-columns: 17rem minmax(0, 1fr);
  border-block: 1px solid var(--border);
}

.study { padding: 0.75rem 0.9rem; }
.tools { display: flex; flex-wrap: wrap; margin-left: auto; }

.records {
  display: grid;
  grid-template-columns: repeat(auto-fit, minmax(min(26rem, 100%), 1fr));
  gap: 0.75rem;
}

/* On a tablet the probe goes above the timeline, with its picture beside its units. */
@media (width < 1180px) {
  .bridge { grid-template-columns: minmax(0, 1fr); }
  .outcome { flex: 1 1 20rem; }
  .probe { display: grid; grid-template-columns: 1fr 1fr; }
}

/* On a phone everything is in one column, with the monitors under the timeline. */
@media (width < 720px) {
  .console { padding: 0 0.6rem 5rem; }
  .masthead select { width: 100%; }
  .tools { margin-left: 0; }
  .tools button { padding-inline: 0.45rem; font-size: 0.85rem; }
  h1 small { margin-left: 0.4rem; }
  .probe, .lanes { grid-template-columns: minmax(0, 1fr); }
}
