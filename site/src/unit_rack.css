.units {
  display: grid;
  grid-template-columns: 1fr 1fr;
  gap: 0.4rem;
  min-width: 0;
  margin: 0;
  padding: 0.6rem 0.75rem 0.75rem;
  border: 0;
}

h2 { grid-column: 1 / -1; }

.unit {
  display: grid;
  grid-template-columns: 1fr auto;
  align-items: baseline;
  gap: 0;
  padding: 0.35rem 0.55rem;
  border: 1px solid var(--border);
  border-radius: var(--radius);
  background: var(--muted);
  text-align: left;
  cursor: pointer;
}

.unit:disabled { opacity: 1; cursor: not-allowed; }
.unit:enabled:hover { border-color: var(--ring); }
.health, .duty { font-size: 0.78rem; color: var(--muted-foreground); }
.faulty { padding-inline: 0.35rem; border-radius: 4px; background: var(--bad); color: var(--background); font-weight: 700; }

.duty { grid-column: 1 / -1; color: var(--lamp); }
.duty::before { content: ""; display: inline-block; width: 7px; height: 7px; margin-right: 0.35rem; border-radius: 50%; background: currentColor; }
.unit.marked { background: repeating-linear-gradient(135deg, #ff6b6b1c 0 2px, transparent 2px 9px); }
.unit.marked strong { text-decoration: line-through; }
.under-way { border-color: var(--caution); color: var(--caution); }
