@import "stet/look";

@palette { color: #8fb8ff; gray: cool }

/* The console is dark on screen. The light colors are for paper. */
:root {
  --font-size: 14px;
  --radius: 8px;
  --mono: ui-monospace, "SF Mono", Menlo, Consolas, "DejaVu Sans Mono", monospace;
  --background: light-dark(white, #070b14);
  --card: light-dark(white, #0e1524);
  --popover: light-dark(white, #162036);
  --muted: light-dark(white, #131c30);
  --secondary: light-dark(white, #1a253d);
  --accent: light-dark(white, #222d45);
  --border: #222d45;
  --bad: #ff6b6b;
  --caution: #ffc457;
  --cycle: #ff8ad8;
  --good: #5fdba0;
}

.panel {
  border: 1px solid var(--border);
  border-radius: 12px;
  background: var(--card);
}

/* Each way for a flight to end has a color. */
.shut-down { --tone: var(--bad); }
.unsettled { --tone: var(--caution); }
.wasteful { --tone: #7fb2ff; }
.sound { --tone: var(--good); }

/* So does each monitor, along with its recovery. */
.alarm-low_battery { --alarm: #f5d565; }
.alarm-too_hot { --alarm: #ff9e64; }
.alarm-too_cold { --alarm: #6cd4f5; }
.alarm-off_target { --alarm: #c4a7ff; }
.alarm-no_signal { --alarm: #7ee0a3; }

h2 { margin: 0; font-size: 0.95rem; }
h2 small { margin-left: 0.25rem; font-size: 0.8rem; font-weight: 400; color: var(--muted-foreground); }

/* What the probe is doing with a unit sets the color of its lamp. */
.in_use { --lamp: var(--good); }
.switched_off { --lamp: var(--caution); }
.spare { --lamp: #8e9bb8; }
.marked { --lamp: var(--bad); }
