# Halcyon: a spacecraft protecting itself

A fault injection console over an invented probe's automatic protections. Halcyon has paired radios, heaters and sensors, and five monitors that launch recoveries when a reading stays bad. Each recovery is sensible alone. Together they can turn a ten-second glitch into three healthy units thrown away and a flat battery.

It's a web page with no server, written in Stet. Stet's pages are experimental, and this one has been tried only in Chromium.

    stet run --watch    # serves it at http://127.0.0.1:8080
    stet prove --thorough && stet test --thorough --scripts
    stet release        # writes the site to site/dist

## Using it
- Choose one of six cases and press **Fly**. A flight lasts four minutes, unless the battery runs out. Drag along the timeline to go to any second.
- Pick a unit to inject a fault, repair it or clear its failed mark. Move a monitor's slider to change its waiting time, or switch it off. Each of these happens at the playhead, and the rest of the flight is redrawn at once. What's still to come is faded.
- Pick a bar to see why that recovery ran, and which of its steps it got to take. Dashed lines show the flight had the protection stopped before it.
- Under the timeline are the interruptions, the cycles and the units wrongly abandoned. Then comes a map of how the flight would end for every setting of each monitor, the tree of causes, and the script, from which any event can be removed.
- The address holds the whole script, so a reload or **Copy link** brings the same flight back. **How it works** lists the recoveries and the keys.

## The rules that it keeps
These are proved, for every script.

| Rule | What's proved | Where, in site/src |
|-|-|-|
| A monitor trips only after its required run of consecutive bad readings. | A monitor trips exactly when its count reaches its waiting time. A good reading clears the count, and a disabled monitor never trips. Every recovery in a flight follows a full run of bad readings in that flight's record. | monitor, protection, flight |
| Only one recovery runs at a time. | No two recoveries in a flight overlap. | sequencer, flight |
| Only a higher priority can interrupt it. | Until the flight ends, a recovery is cut short only by one of strictly higher priority, which starts that very second. A trip is never left waiting while the probe is idle or running something lower, and choosing what runs next never loses a trip or answers one twice. | sequencer, flight |
| The last available unit of a pair is never automatically marked failed. | The unit that a pair is using is never marked, so one is always left. When a recovery asks to give a unit up, that happens exactly if its partner is unmarked. | pair, protection |

It's also proved that a recovery is only ever blamed on an earlier one.

The rest is only tested: the physics and the limits that make a reading bad, that a reviewer's commands take effect at the right second, that only the running recovery's steps reach the hardware, the causes, the cycles, the verdicts on units, the map, the links, and all that the page draws. Generated flights are checked against a separate account of when each monitor should trip, and page tests read back the figures, lists and lines.

## What was decided where the brief is silent
- **Available** means not marked failed. The probe can't see real faults, so it will keep a dead last unit while a healthy one sits abandoned. It switches the last unit off and on again instead of marking it.
- **An interrupted recovery isn't resumed,** and leaves the switches as they are. A trip of lower or equal priority is queued, by priority and then by age, and runs even if its reading has recovered.
- **A monitor doesn't count** while its own recovery is queued or running. Disabling it clears its count and drops its queued trip, but doesn't stop a recovery that has started. A new waiting time keeps the count.
- **A new setting holds from the playhead on,** and replaces any later change to that setting.
- **One recovery set off another** if stopping the protection just before it would have avoided the other's trip, and it's the latest of which that's true. The console flies the flight again to find out. If the probe would have shut down first, it's judged by its last readings, and the console says so.
- **A cycle** is several recoveries that run in the same order twice over, or one that runs three times outside such a pattern. Cycles may overlap, but a repeat that's wholly inside one isn't another. That goes by repetition alone, so three separate faults on one pair can be flagged too.
- **A unit was wrongly abandoned** if, when it was marked, it had no fault or only a passing glitch.

## The code
Everything is in site/src. A flight is a pure function of its script, so the page's state is little more than a script and a playhead.

| | Files |
|-|-|
| The protection | monitor, sequencer, pair, alarms, protection |
| The probe and its flight | equipment, gauges, craft, script, flight, cases, review |
| The analysis | causes, cycles, findings, what_if |
| Words and geometry | wording, story, plot |
| The state | console, address |
| The views | app, and the other files that have a style sheet beside them |

It uses Stet's look, icons, menus, dialog, toasts, tooltips, shortcuts, data_table, tree_view and undo. It leaves out these parts:
- **data_table for the map of endings,** which is five groups of radio buttons, with nothing to sort or filter.
- **zoomable,** since the whole flight fits, and a drag on the timeline moves the playhead.
- **panes,** since the monitors' rows have to stay lined up with their lanes.
- **sortable,** since the script's order is set by time and the priorities are fixed.
- **tabs,** since the findings are meant to be seen together.
