.transport {
  display: flex;
  flex-wrap: wrap;
  align-items: center;
  gap: 0.5rem 0.75rem;
}

.fly { min-width: 7rem; }
.steps { display: flex; }

.clock {
  margin: 0;
  font: 600 1.5rem / 1 var(--mono);
}

.clock small {
  margin-right: 0.2em;
  font-size: 0.6em;
  color: var(--muted-foreground);
}
