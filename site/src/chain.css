section { padding: 0.75rem 0.9rem; }
h2 { margin-bottom: 0.5rem; }
p { margin: 0; color: var(--muted-foreground); }
.chain { max-height: 29rem; }
b { color: var(--alarm); font-weight: 600; white-space: nowrap; }
.chain small { margin-left: 0.5rem; overflow: hidden; color: var(--muted-foreground); text-overflow: ellipsis; white-space: nowrap; }
