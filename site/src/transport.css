.transport {
  display: flex;
  flex-wrap: wrap;
  align-items: center;
  gap: 0.5rem 0.75rem;
}

.fly { min-width: 7.5rem; }
.steps { display: flex; }

.clock {
  margin: 0;
  font: 600 1.5rem / 1 var(--mono);
}

.clock small {
  margin-right: 0.2em;
  font-size: 0.6em;
  color: var(--muted-foreground);
}

/* On a phone the page is long, so the clock stays in reach along the bottom. */
@media (width < 720px) {
  .transport {
    position: fixed;
    inset: auto 0 0;
    z-index: 5;
    flex-wrap: nowrap;
    justify-content: space-between;
    gap: 0.25rem;
    padding: 0.5rem;
    border-top: 1px solid var(--border);
    background: var(--popover);
  }

  .fly { min-width: 4.8rem; padding-inline: 0.4rem; }
  .steps button { width: 1.75rem; min-width: 0; }
  .segmented button { padding-inline: 0.3rem; }
  .clock { font-size: 1rem; }
}
