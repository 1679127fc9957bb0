@import "stet/look";

@palette { color: #8fb8ff; gray: cool }

:root {
  --font-size: 14px;
  --radius: 8px;
  --mono: ui-monospace, "SF Mono", Menlo, Consolas, "DejaVu Sans Mono", monospace;
  --background: #070b14;
  --card: #0e1524;
  --popover: #162036;
  --border: #222d45;
  --bad: #ff6b6b;
  --caution: #ffc457;
  --good: #5fdba0;
}

.panel {
  border: 1px solid var(--border);
  border-radius: 12px;
  background: var(--card);
}

/* Each way for a flight to end has a color. */
.shut-down { --tone: var(--bad); }
.unsettled { --tone: var(--caution); }
.wasteful { --tone: #7fb2ff; }
.sound { --tone: var(--good); }
