# Halcyon: a spacecraft protecting itself

Halcyon is an invented probe that has shut down, and this console lets its review board find out why. You inject faults while the probe flies, and watch its automatic protections answer them. The console shows when one rescue sets off another and uses up healthy spares, and it helps you find settings that do better.

The probe has two radios, two heaters and two sensors. Five *monitors* each take one reading a second. When a reading has been bad for its monitor's *wait*, the monitor *trips* and launches its *recovery*, which is a fixed series of steps. Each recovery is sensible alone. Together they can turn a ten-second glitch into three healthy units thrown away and a flat battery.

## Start it, and save the probe
The console is a web page with no server, written in Stet. Stet's pages are experimental, and this one has been tried only in Chromium. Run this in the project's folder, and open http://127.0.0.1:8080.

    stet run --watch

1. The page opens the first of six cases, The unexplained shutdown, and says “Shuts down at 3:45”. The *script*, at the bottom, lists everything that reviewers have done to a flight. Here Heater B gets a short at 0:00, and Sensor A glitches at 0:10.
2. Press **Fly**, or drag along the timeline to move the *playhead* to any second. Each dot is a trip, each bar is a recovery, and what's still to come is faded.
3. Pick bar 2 to see why it ran and which steps it took. It was set off by #1 Swap sensor. The lists under the timeline show that Sensor A, Heater A and Radio A were all abandoned while healthy, and the tree of causes further down puts each recovery under the one that set it off.
4. Press **Back to launch** (⏮), and drag Off target's slider to 7 s. The glitch now passes before that monitor trips, and the page says “Ends well, with no healthy unit abandoned”.
5. Scroll to **Does the fix hold?**, which tries your settings against other faults. It says “29 of 77 end well. 7 better and 0 worse than with the usual settings.”

You can also pick a unit to inject a fault, repair it or clear its failed mark. You can switch a monitor off, press **Run now** to run its recovery *by hand*, or remove any line of the script. The *map*, under the lists, shows how this flight would end with each of 155 settings, which are Off and the waits from 1 s to 30 s for each monitor. Picking a square sets that monitor for the whole flight. **Copy link** shares the flight, and **How it works** lists the recoveries and the keys.

## The rules
### What must always hold
1. A monitor trips only after its required run of consecutive bad readings.
2. Only one recovery runs at a time, and only a higher priority can interrupt it.
3. The last available unit of a pair is never automatically marked failed.
4. Only a repair makes a dead unit work again.
5. Nothing that you do at the playhead or later changes the readings, the trips or the tallies up to it.
6. A line by hand has either its recovery on the timeline or a note that says why not.
7. A recovery by hand is never shown as a trip, or blamed on a fault or on another recovery.
8. A square of “Does the fix hold?” shows the ending that the console gives when it's picked. Results for other settings or another strike time are never shown as current.
9. Applying a change that the console offers never makes any of those squares end worse.
10. Older scripts and links fly as they always have.

SPEC.md gives the first three. The rules below were decided where it's silent.

### The flight and its script
- A flight lasts four minutes, unless the battery runs out. With the playhead at its end, the controls for units and monitors are disabled.
- Each thing that you do adds a line to the script at the playhead, and the rest of the flight is redrawn at once. Lines in one second count in the script's order.
- A new wait or switch holds from the playhead on, and replaces any later change to that setting. So switching a monitor off and on in one second is no change, and it keeps its count and its queued trip. A link that's written by hand can have both lines, and then both are carried out.
- A fault that's given to a dead unit does nothing, even after a repair, so its menu offers none. A link, or a kill that's added earlier, can still leave one in the script. Killing a shorted unit makes it dead.
- A line that came to nothing ends with one note, wherever the playhead is. That's “(after the shutdown)” if it came too late. Otherwise it's “(already dead)” for a fault in a dead unit, or “(never got its turn)” for a recovery by hand that never starts. A line's mark on the timeline has the note only if the line is by hand.
- From worst to best, a flight shuts down, is unsettled, abandons healthy units (more is worse) or ends well. It's unsettled if its last minute has a bad reading, and any two shutdowns are equal. Only the four minutes are judged, so a probe can end well with its battery draining fast.

### The protection
- A good reading clears a monitor's count, and a monitor doesn't count while its own recovery is queued or running. A new wait keeps the count, so a monitor that has already reached it shows “Next bad trips”.
- A trip or a request by hand is queued while a recovery of equal or higher priority has the probe. The queue goes by priority and then by age, and a queued trip runs even if its reading has recovered. A dotted line shows the time in the queue, even if no recovery follows.
- Switching a monitor off clears its count and drops its queued trip, which keeps its dot. It doesn't drop a request by hand, or stop a recovery that has started.
- An interrupted recovery isn't resumed, and its switches are left as they are. If it was in Swap sensor's ten-second *sweep*, the thrusters stop, and no reading after that second has their drift or power draw.
- A unit is *available* if it isn't marked failed. The probe can't see real faults, so it can mark its only working unit and keep a dead spare, as in The last radio. It switches the last unit off and on again in place of marking it. Only a reviewer clears a mark.

### Recoveries by hand
- Run now clears its monitor's count, and the recovery starts the next second unless it has to queue. The reading may be good or bad, and the monitor on or off. The button stays lit until the recovery starts.
- It's the usual recovery, so it's numbered with the others, can interrupt and be interrupted, and counts in all the findings. It's marked “by hand” on its hollow bar and at the top level of the tree of causes. A diamond shows when it was asked for, and picking the bar tells that time and how long it was queued.
- Each line gets its own run, even if the same recovery is already running or queued. If a link has the same line twice in one second, the two share one run.
- A double press adds one line. That's two presses of one button in the same second of the flight or, while it's flying, within half a second of real time.

### The findings
- To find what a recovery set off, the console runs an *experiment*, in which the flight is flown again and neither that recovery nor any later one starts. The recovery that it interrupted, if any, takes its remaining steps on time and finishes its sweep. If the battery runs out, it stays flat and the rest carries on, and the console says so. Pausing on a recovery draws its experiment as dashed lines.
- A trip is blamed on the latest recovery whose experiment turns one of its bad readings good, or else on the faults. So only one culprit is named where several had a part, and what an interruption leaves undone is put down to the interrupter.
- A recovery is blamed even for a trip that it only brought forward. In A quiet cruise, run Shed loads by hand at 0:10 and kill Heater A at 0:20. Too cold's trip is put down to #1, though it would have come eight seconds later anyway.
- A *cycle* is several recoveries that run in the same order twice over, or one that runs three times outside such a pattern. Cycles may overlap, but a repeat that's wholly inside one isn't another. They go by repetition alone, so three unrelated radio glitches can be flagged as one.
- Cycles are numbered in the order of their first recoveries, and their frames on the timeline carry those numbers. Frames that overlap in a lane have different heights.
- A unit was *wrongly abandoned* if it had no fault, or only a glitch, when it was marked. The list has every marking. The tally and the ending count each unit once, even if it was abandoned twice or is back in use.
- The lists and frames are for the whole flight, but the “So far” tallies count as if it ended at the playhead. So the tally of cycles can be ahead of the list, and can fall when a longer cycle takes in shorter ones.

### Does the fix hold?
- The *fix* is each monitor's wait and switch as the script finally leaves them, even by a change after the shutdown. A monitor that's off keeps its wait. Faults and lines by hand are no part of the fix, though the map's flights keep them.
- Each of the 77 squares is a *trial*, which has the fix and its column's hidden fault from 0:00, its row's trouble at the *strike time*, and nothing else. The rows are a glitch, death and a short of each A unit, an eclipse and solar noise. The columns are nothing, and death and a short of each B unit. A trial is marked better or worse than the same one under the usual settings.
- The strike time is any second from 0:00 to 2:00. It's 0:10 in an older link, and when you choose or reset a case.
- Picking a square opens A quiet cruise at launch, with that trial as its script and the same strike time. The arrow keys move among the squares, and only Enter or Space picks one. The squares are blank while their trials are flown, but can still be picked.
- **Find a safe change** tries each of the map's settings on top of the fix. One is *safe* if no trial ends worse than under the present fix, and the safe one that betters the most trials is offered. Ties go to the higher monitor on the page, and then to the shorter wait, with Off last. **Apply** picks that square of the map.
- A search that's stopped offers nothing. A change to the fix or the strike time stops the search and withdraws its answer for good, and no other change does.
- “Safe” covers only these trials, at this strike time. The first offer for the usual settings is “Off target waits 15 s”, and with a strike time of 0:03 it loses the probe in three trials that used to survive.

### Undo and links
- **Undo** and **Redo** cover every change to the script or the strike time, and a change of case. A drag of a slider is one step. A reload or a new link forgets those steps.
- The address holds the script and the strike time after its `#`, so a reload or a link brings the same flight back. While a slider or a key is held, the address waits until it's let go or has rested for half a second.
- Browsers limit how often an address can change. After about 50 separate changes in ten seconds, it's up to half a second behind, and a reload in that time loses the latest ones. A drag or a held key counts as one change, and one more for each rest. Copy link isn't affected.

### Known faults
- A double click on a line's ✕ can remove two lines, since the next one moves under the pointer. Undo brings them back one at a time.
- Copy link can pass on a damaged address. If you add `#abc` to the address of the unchanged first case, that address stays, and is what's copied.
- Some displays lose detail. At 320 pixels wide, the 20× button is almost off the screen. High contrast hides the trips' dots and the map's chosen squares, and makes every bar look hollow. On paper, the map stops at about 18 s, and the readouts and dashed lines can't be read.

## What's proved, and what's only tested
This runs every proof and test.

    stet prove --thorough && stet test --thorough --scripts

The proofs hold for every script and strike time, and are about the same flight that the console draws. None depends on a check at run time. No script makes a flight panic, and elsewhere an index or a sum that isn't proved safe is checked as it runs. The numbers here are those of the rules that must always hold.

| Rule | What's proved | What's only tested |
|-|-|-|
| 1 | It holds for every trip, whether it ran, stayed queued or was dropped, by the wait in force when it tripped. The monitor was on from the first of those readings until the recovery started. In any one second, a monitor that reaches its wait does trip, and a good reading or switching it off clears its count. | Over a whole flight, monitors trip whenever they should, and each trip has one dot. |
| 2 | It holds, and the interrupter starts that very second. The switches and thrusters obey the running recovery's steps, on time, and nothing else but an interruption. In any one second, choosing what runs next loses no request, answers none twice, and leaves none waiting needlessly. | The queue goes in its order, and each dotted line ends at the right second. |
| 3 | It holds. A recovery gives a unit up exactly if its partner is unmarked, and a mark comes only by that step and goes only by a reviewer. | A marked unit never has power. |
| 4 | It holds for every reading, in a flight or an experiment. Just the faults that find a unit dead are picked out for that note. | The menu offers a dead unit no fault. |
| 5 | None of it is proved. | It holds on generated scripts. |
| 6 | A line is picked out for a note exactly if its recovery never starts. Each line that the probe lives to hear is queued, and from the next second waits only behind its equal or better. In any one second, a queued request clears its monitor's count. | The note and the bar are drawn, a line runs only once, a press adds the right line, and a double press adds one. |
| 7 | A recovery is recorded as by hand only if a line asked for it, and no recovery is blamed for it. | The page's words and signs say so, and blame no fault. |
| 8 | Each trial has one square, with the endings that its script gives under the fix and the usual settings. The squares and an offer can be read only by naming the fix and strike time that they were flown for. | The trials are the right 77, each has the right script, and picking one loads it. The panel names the present fix and strike time. |
| 9 | Picking the offer's square makes just that change to the fix, and no trial then ends worse. | Apply picks that square. |
| 10 | None of it is proved. | 240 scripts give the readings, recoveries, markings and endings that were recorded for them, and an older link opens. |
| The script | A new setting is in force for the rest of the flight, and adding any other kind of line leaves the fix as it is. A flight ends early only by a flat battery. | A new fault or other command is added, and keeps the other lines. |
| Interruptions | Each recovery that was cut short is listed once, with when and by which. Nothing else is listed. | |
| Causes | Blame follows its rule, and the culprit started before the trip. An experiment matches the flight until its recovery starts, and then has just the interrupted recovery's steps and the script's deaths and shorts. No recovery is blamed for a silence whose readings all came with both radios dead. | The readings used for blame are the experiment's own, and the interrupted recovery switches on the right unit. No recovery is blamed once both heaters or both sensors have long been dead. |
| Cycles | Every cycle really repeats, and wherever several recoveries run twice over, one cycle takes in both laps. | A single recovery's three runs are flagged, no cycle is inside another, and the list and the tally look through the right recoveries. |
| Abandoned units | Every marking is listed once, with its recovery and when it was cleared. A unit is called healthy exactly if the script hadn't left it dead or shorted, and otherwise that fault is named. Just the healthy ones are gathered for the tally. | A glitch is told from nothing wrong. |
| The ending | A shutdown and an unsettled flight are told exactly, and a flight that gave up a healthy unit never ends well. Two endings are compared in the order above. | The second of the shutdown and the count of healthy units are right, and any other flight ends well. |
| The search | It answers only after all 155 settings, with the best safe one by the rule for ties, and its count is right. If there's no offer, no safe setting betters any trial. | It shows its progress and can be stopped, and a withdrawn answer stays so. |

The proofs take the probe's figures as given, such as each recovery's steps and priority, and the limits that make a reading bad. Those are only tested. So are the physics, that glitches, eclipses and solar noise happen and last as they should, the map, Undo, the links, and all that the page says and draws.

Generated flights are checked against plain models of when a monitor should trip, of each unit's fault, and of the hardware from launch, though that last one shares the real physics. Each experiment is compared with that model and with a real flight, and the search with a model that picks every square of the map. Page tests read back what the console shows, including the example above. They have no limit on changes of address, so test/reload.mjs drags and reloads the built site in a real Chromium. The trials and the search run in a worker, or on the page's thread if that can't be loaded. Page tests have no real worker, so both ways were only tried in a browser.

## The code
Everything is in site/src, and `stet release` writes the site to site/dist. A flight is a pure function of its script. Its claims are under `type Flight` in flight.stet, and each finding's are on the function that finds it.

| Part | Files |
|-|-|
| The protection | monitor, sequencer, pair, alarms, protection |
| The probe and its flight | equipment, gauges, craft, script, flight, notes, cases, review |
| The findings | causes, cycles, findings |
| The map, the trials and the search | change, what_if, fix, trials, search |
| Lemmas, which a reader can skip | proofs/ |
| Words and geometry | wording, story, plot |
| The state | console, address |
| The views | app, slider, and the other files that have a style sheet beside them |

A file's tests are beside it. They share page_helpers.tests, flight_helpers.tests and the model in replay.tests, and older_flights.tests has the recorded flights. Keep each spec function and plain model apart from the code that it checks, or one slip would change both.

The page uses Stet's look, icons, menus, dialog, toasts, tooltips, shortcuts, list_keys, data_table, tree_view and undo. It leaves out these parts:
- The map isn't a data_table, since it's five groups of radio buttons with nothing to sort or filter.
- The trials are a data_table without its cell cursor, since each square is a button with its own tooltip.
- There's no zoomable, since the whole flight fits and a drag on the timeline moves the playhead.
- There are no panes, since the monitors' rows have to stay lined up with their lanes.
- There's no sortable, since time sets the script's order and the priorities are fixed.
- There are no tabs, since the findings are meant to be seen together.
