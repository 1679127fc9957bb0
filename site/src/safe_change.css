.safe-change { display: grid; gap: 0.35rem; margin-top: 0.75rem; }
progress { flex: 1 1 5rem; width: auto; }
.tried { font-variant-numeric: tabular-nums; }
.answer { flex: 0 1 auto; margin: 0; }
small { color: var(--muted-foreground); }
