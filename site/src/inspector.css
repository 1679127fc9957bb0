/* It keeps its height, so that the page below holds still as the flight goes on. */
.inspector {
  display: grid;
  align-content: start;
  gap: 0.3rem;
  min-height: 6.9rem;
  padding: 0 0.9rem 0.6rem;
}

h2 span { margin-right: 0.6rem; color: var(--alarm); }
p { margin: 0; font-size: 0.9rem; line-height: 1.4; }

.sequence {
  display: flex;
  flex-wrap: wrap;
  gap: 0.3rem;
  margin: 0.15rem 0 0;
  padding: 0;
  list-style: none;
}

li {
  margin: 0;
  padding: 0.1rem 0.55rem;
  border: 1px solid var(--input);
  border-radius: 1rem;
  font-size: 0.78rem;
  color: var(--muted-foreground);
}

.done { border-color: var(--alarm); background: color-mix(in srgb, var(--alarm) 18%, transparent); color: var(--foreground); }
.skipped { border: 1px dashed var(--bad); }
