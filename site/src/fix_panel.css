p { margin: 0; }
.setup { display: grid; gap: 0.5rem; }
.strike { display: grid; font-variant-numeric: tabular-nums; }
.strike input { width: 100%; margin: 0; }
