.timeline {
  position: relative;
  padding-right: 0.9rem;
  user-select: none;
}

.axis { position: relative; height: 1.6rem; }

.axis span {
  position: absolute;
  top: 0.35rem;
  translate: -50%;
  font: 0.72rem var(--mono);
  color: var(--muted-foreground);
}

/* The slider is there for the keyboard, and the playhead stands in for its thumb. */
.axis input { position: absolute; inset: 0; opacity: 0; pointer-events: none; }
.timeline:has(.axis input:focus-visible) .veil::before { outline: 2px solid var(--ring); outline-offset: 2px; }

.plot {
  position: relative;
  margin-top: calc(var(--above-lanes) - 1.6rem);
  background: linear-gradient(90deg, #ffffff0a 1px, transparent 0) 0 0 / 12.5% 100%;
}

.links { position: absolute; inset: 0; width: 100%; height: 100%; }
.scrubber { position: absolute; inset: calc(-1 * var(--above-lanes)) 0 0; cursor: ew-resize; touch-action: pan-y; }
.readouts, .veil, .blackout, .queued { pointer-events: none; }

path { fill: none; vector-effect: non-scaling-stroke; stroke-linejoin: round; }
.lane { display: block; width: 100%; height: var(--lane-height); box-shadow: inset 0 1px var(--border); }
.trace { stroke: var(--alarm); stroke-width: 1.5; }
.alternative { stroke: white; stroke-opacity: 0.75; stroke-dasharray: 5 4; }
.limit { stroke: var(--bad); stroke-opacity: 0.4; stroke-dasharray: 2 4; }
.bad { fill: var(--bad); fill-opacity: 0.45; }
.link { stroke: var(--alarm); stroke-opacity: 0.4; }
.link.near { stroke-opacity: 1; stroke-width: 2; }
.cut { stroke: var(--bad); stroke-width: 2; }

.cycle-band {
  position: absolute;
  box-sizing: content-box;
  height: calc(24px + var(--tier) * 15px);
  margin: calc(-13px - var(--tier) * 15px) 0 0 -7px;
  padding-inline: 6px 3px;
  border: 1px solid var(--cycle);
  border-radius: 6px;
  background: color-mix(in srgb, var(--cycle) 10%, transparent);
  container-type: inline-size;
}

.cycle-band span {
  position: absolute;
  bottom: 100%;
  left: 2px;
  padding-inline: 3px;
  border-radius: 4px 4px 0 0;
  background: var(--cycle);
  color: var(--background);
  font-size: 0.68rem;
  font-weight: 700;
  line-height: 1.25;
  white-space: nowrap;
  pointer-events: none;
}

/* A narrow frame drops the word, and never the number. */
.cycle-band i { font-style: normal; }
@container (width < 64px) { .cycle-band i { display: none; } }

.run { position: absolute; inset-inline: 0; }

.queued {
  position: absolute;
  margin-top: -1px;
  border-top: 2px dotted var(--alarm);
}

.queued::before {
  content: "";
  position: absolute;
  top: -5px;
  left: -4px;
  width: 8px;
  height: 8px;
  border-radius: 50%;
  background: var(--alarm);
}

.queued.by-hand::before, .key-asked {
  box-sizing: border-box;
  border: 1px solid var(--alarm, currentColor);
  border-radius: 0;
  background: var(--card);
  rotate: 45deg;
}

.bar {
  position: absolute;
  top: -9px;
  display: flex;
  flex-wrap: wrap;
  align-content: flex-start;
  justify-content: flex-start;
  gap: 0 4px;
  height: 18px;
  min-width: 4px;
  min-height: 0;
  padding: 0;
  overflow: hidden;
  border-radius: 3px;
  background: var(--alarm);
  color: var(--background);
  font-size: 0.72rem;
  line-height: 18px;
  white-space: nowrap;
  cursor: pointer;
  container-type: inline-size;
}

/* A name that doesn't fit wraps out of sight, and half of a number would mislead. */
.bar .ordinal { margin-left: 3px; font-weight: 700; }
@container (width < 19px) { .bar span { visibility: hidden; } }

/* A recovery by hand is hollow, which shows even when it's too short for words. */
.bar.by-hand { border: 1px solid; background: var(--card); color: var(--alarm); line-height: 16px; }

.bar.interrupted { border-radius: 3px 0 0 3px; box-shadow: inset -3px 0 var(--bad); }
.bar:hover, .bar[aria-current] { outline: 2px solid white; outline-offset: 1px; }

.veil, .blackout { position: absolute; inset-block: 0; right: 0; }

.veil {
  top: calc(1.4rem - var(--above-lanes));
  border-left: 1px solid white;
  background: color-mix(in srgb, var(--card) 34%, transparent);
}

.veil::before {
  content: "";
  position: absolute;
  top: -2px;
  left: -6px;
  width: 11px;
  height: 9px;
  border-radius: 2px 2px 6px 6px;
  background: white;
}

.blackout {
  display: grid;
  place-items: center;
  border-left: 2px solid var(--bad);
  background: repeating-linear-gradient(135deg, #ff6b6b24 0 2px, transparent 2px 9px);
  overflow: hidden;
}

.blackout span {
  writing-mode: vertical-rl;
  font-weight: 700;
  letter-spacing: 0.3em;
  text-transform: uppercase;
  color: var(--bad);
}

.readouts { position: absolute; top: 0; width: max-content; padding-inline: 4px; }
.readouts.leftward { translate: -100%; text-align: right; }
.readout { height: var(--lane-height); margin: 0; padding: 2px 0; font-size: 0.72rem; }
.readout span { padding: 1px 5px; border-radius: 4px; background: #0e1524d9; color: var(--muted-foreground); }
.readout b { font-family: var(--mono); color: var(--foreground); }
.out-of-limits b { color: var(--bad); }

.legend {
  display: flex;
  flex-wrap: wrap;
  justify-content: flex-end;
  gap: 0.25rem 1rem;
  margin: 0;
  padding: 0.35rem 0.9rem 0;
  list-style: none;
  font-size: 0.78rem;
  color: var(--muted-foreground);
}

.legend li { display: flex; align-items: center; gap: 0.4rem; margin: 0; }
.key-bad { width: 12px; height: 10px; background: var(--bad); opacity: 0.55; }
.key-trip { width: 8px; height: 8px; border-radius: 50%; background: currentColor; }
.key-asked { width: 8px; height: 8px; }
.key-by-hand { width: 18px; height: 11px; border: 1px solid; border-radius: 3px; }
.key-link { width: 14px; height: 10px; border: solid; border-width: 0 0 2px 2px; border-radius: 0 0 0 10px; }
.key-cut { width: 2px; height: 14px; background: var(--bad); }
.key-alternative { width: 16px; border-top: 1px dashed white; }

@media (width < 720px) {
  .timeline { order: -1; padding-left: 0.9rem; }
  .axis span:nth-child(odd) { display: none; }
  .legend { justify-content: flex-start; padding-bottom: 0.6rem; }
}
