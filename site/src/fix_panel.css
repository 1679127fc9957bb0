p { margin: 0; }
.introduction { margin: 0.25rem 0 0.75rem; }
.introduction, .marks, small { color: var(--muted-foreground); }
.marks { margin-top: 0.4rem; font-size: 0.82rem; }

.fix-panel {
  display: grid;
  grid-template: "trials setup" auto "trials verdict" 1fr / minmax(0, 46rem) minmax(20rem, 1fr);
  gap: 0.75rem 2rem;
}

.setup { grid-area: setup; display: grid; gap: 0.5rem; }
.trials { grid-area: trials; }
.verdict { grid-area: verdict; }

.strike { display: grid; font-variant-numeric: tabular-nums; }
.strike :global(input) { width: 100%; margin: 0; }
.counts { font-weight: 600; }

h3 { margin: 0.75rem 0 0.25rem; font-size: 0.85rem; color: var(--bad); }
.worse { max-height: 18rem; margin: 0; padding: 0; overflow-y: auto; list-style: none; }
.worse li { margin: 0 0 0.35rem; }
.worse small { display: block; }
b { font-weight: 600; }

@media (width < 900px) {
  .fix-panel { grid-template: "setup" "trials" "verdict" / minmax(0, 1fr); }
  .worse { max-height: none; }
}
