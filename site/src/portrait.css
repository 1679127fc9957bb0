.portrait {
  position: relative;
  flex: 1;
  min-height: 18rem;
  margin: 0;
  overflow: hidden;
  background: radial-gradient(circle at 20% 10%, #16244a, #04070f 75%);
}

/* The stars go on past the view box, to fill whatever shape the panel has. */
svg { position: absolute; inset: 0; width: 100%; height: 100%; overflow: visible; }

figcaption {
  position: absolute;
  inset: auto 0 0.5rem;
  text-align: center;
  font-size: 0.85rem;
  color: var(--foreground);
  text-shadow: 0 0 6px black;
}

text { fill: var(--muted-foreground); font-size: 10px; }
.tag { font: 700 9px var(--mono); }
.star { fill: #dbe6ff; opacity: 0.7; }
.earth { fill: #4b8fe8; }
.land { fill: #8fe0b0; }
.aim { stroke: #ffffff30; stroke-dasharray: 1 5; }
.sun { transform-box: fill-box; transform-origin: center; }
.sun.flaring { scale: 1.9; }
.moon { fill: #0a0f1c; opacity: 0; translate: -40px 20px; }
.moon.eclipsing { opacity: 1; translate: 0 0; }

.strut { fill: none; stroke: #8e9bb8; stroke-width: 1.5; }
.dish { fill: #dfe6f5; }
.cells { fill: #2b56b8; stroke: #9db4e8; stroke-width: 0.8; }
.cells.shaded { fill: #101b38; }
.cell-lines { stroke: #9db4e8; stroke-opacity: 0.4; stroke-width: 0.5; }
.lens { fill: #66739a; }
.bay { fill: #0a0f1c; }
.frost { fill: #cdefff; }
.lamp { fill: var(--lamp); }
.lamp.spare { opacity: 0.4; }
.battery { fill: var(--border); }
.charge { fill: #f5d565; }
.charge.low { fill: var(--bad); }
.puffs { fill: #e8f1ff; opacity: 0.6; }
.radio-waves { fill: none; stroke: #7ee0a3; stroke-width: 1.6; stroke-linecap: round; }
.radio-waves.lost { stroke: var(--bad); stroke-dasharray: 1 4; }
.dark-probe .craft { filter: grayscale(1) brightness(0.5); }

@media (prefers-reduced-motion: no-preference) {
  .craft { transition: rotate 0.2s linear, filter 1s; }
  .sun, .moon, .cells { transition: all 0.6s; }
  .radio-waves path { animation: pulse 1.5s infinite; }
  .radio-waves path:nth-child(2) { animation-delay: 0.15s; }
  .radio-waves path:nth-child(3) { animation-delay: 0.3s; }
  .radio-waves path:nth-child(4) { animation-delay: 0.45s; }
  .radio-waves path:nth-child(5) { animation-delay: 0.6s; }
}

@keyframes pulse { 50% { opacity: 0.25; } }
