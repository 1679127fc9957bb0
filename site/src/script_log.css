section { padding: 0.75rem 0.9rem; }
h2 { margin-bottom: 0.5rem; }
.script { --background: var(--card); max-height: 29rem; }
