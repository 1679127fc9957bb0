.help { width: 44rem; max-width: calc(100vw - 2rem); }
header { display: flex; align-items: center; justify-content: space-between; gap: 1rem; }
h2 { font-size: 1.2rem; }
h3 { margin: 1rem 0 0.35rem; font-size: 0.95rem; }
p, ul { margin-block: 0.5rem; }

.recoveries { display: grid; grid-template-columns: auto 1fr; gap: 0.4rem 1rem; margin: 0; }
dt { margin: 0; color: var(--alarm); font-weight: 600; }
dd { margin: 0; }
small { display: block; color: var(--muted-foreground); }
