# Halcyon: a spacecraft protecting itself

A fault injection console over an invented probe's automatic protections. Halcyon has paired radios, heaters and sensors, and five monitors that launch recoveries when a reading stays bad. Each recovery is sensible alone. Together they can turn a ten-second glitch into three healthy units thrown away and a flat battery.

It's a web page with no server, written in Stet. Stet's pages are experimental, and this one has been tried only in Chromium.

    stet run --watch    # serves it at http://127.0.0.1:8080
    stet prove --thorough && stet test --thorough --scripts
    stet release        # writes the site to site/dist

## Using it
- Choose one of six cases and press **Fly**. A flight lasts four minutes, unless the battery runs out. Drag along the timeline to go to any second.
- Pick a unit to inject a fault, repair it or clear its failed mark. Move a monitor's slider to change its waiting time, or switch it off. Each of these happens at the playhead, and the rest of the flight is redrawn at once. What's still to come is faded.
- Pick a bar to see why that recovery ran, and which of its steps it got to take. Dashed lines show the flight had neither it nor any later recovery started, which is the experiment that blame goes by.
- Under the timeline are the interruptions, the cycles and the units wrongly abandoned. Then comes a map of how the flight would end for every setting of each monitor, the trials of the fix, the tree of causes, and the script, from which any event can be removed.
- The “So far” tallies, above the timeline, count the findings as if the flight ended at the playhead. The list of cycles and their frames are for the whole flight. So the tally of cycles can be ahead of the list, and can fall when a longer cycle takes in shorter ones. Nothing that you do at the playhead or later changes the tallies there, or which trips are shown up to it.
- Each cycle has a number in its list, and its frames on the timeline carry that number.
- **Undo** and **Redo** cover every change to the script or the strike time, and a change of case. A drag of a slider is one step. A reload or a new link forgets those steps.
- The address holds the whole script, after its `#`, so a reload or **Copy link** brings the same flight back. Once a slider is let go, a reload keeps the drag and each change after it. While a slider or a key is still held, the address waits until it has rested for half a second.
- **Browsers limit how often an address can change.** After about 50 separate changes in ten seconds, such as quick taps of an arrow key, the address is up to half a second behind, and a reload in that time loses the latest ones. A drag or a held key counts as one, and one more for each rest. Copy link isn't affected.
- **How it works** lists the recoveries and the keys, and explains Run now and the trials.

### Running a recovery by hand
**Run now**, in a monitor's row, adds a line to the script at the playhead, and that monitor's recovery starts the next second. The reading may be good or bad, and the monitor on or off. Its count is cleared. A double press adds one line, and the buttons are disabled once the flight has ended.
- **It waits its turn if a recovery of equal or higher priority has the probe in that next second.** The ticket gives no such exception, but the brief's rules outrank it: only one recovery runs at a time, and only a higher priority can interrupt it.
- **It's the usual recovery.** It's numbered with the others, can interrupt and be interrupted, can be blamed for trips, and counts in the cycles. Healthy units that it gives up are listed and counted. Its own experiment leaves it out, and so does that of any earlier recovery.
- **It's marked “by hand”** on its bar and at the top level of the tree. Its bar is hollow, which shows even when it's too short for words, and a diamond marks when a reviewer asked for it. Both are in the key. Picking the bar tells that time, and how long it was queued.
- **Its line** can be removed, undone and linked like any other, and the map's flights keep it. It's no part of the fix, so it changes no trial and withdraws no offer.
- **Its line ends “(never got its turn)”** exactly if its recovery hasn't started when the flight ends, wherever the playhead is. A line that has “(after the shutdown)” gets no second note. Its mark on the timeline has the same note as the line.

Four things must always hold:
- A line by hand has either its recovery on the timeline or a note that says why not.
- A recovery that's run by hand is never shown as a monitor's trip, or blamed on a fault or on another recovery.
- Pressing Run now changes no reading up to the playhead.
- Every script without such a line, and every older link, flies as before.

### Does the fix hold?
The map judges a setting on one flight. This panel, under the map, judges the whole fix on 77.
- **The fix** is each monitor's wait and switch as the script finally leaves them, even by a change after the shutdown.
- **A trial** has the fix and its column's hidden fault from 0:00, its row's trouble at the strike time, and nothing else. The rows are a glitch, death and a short of each A unit, an eclipse and solar noise. The columns are nothing, and death and a short of each B unit.
- **Better and worse** compare a trial with the same one under the usual settings. From worst to best, a flight shuts down, is unsettled, abandons healthy units (more is worse) or ends well. Any two shutdowns are equal.
- **The strike time** is any second from 0:00 to 2:00. Changing it leaves the flight and the playhead alone. The link, Undo and Redo keep it. An older link has 0:10, and choosing or resetting a case puts that back.
- **Picking a square** opens A quiet cruise at launch with that trial as its script, and keeps the strike time. The arrow keys move among the squares, and only Enter or Space picks one.
- **Find a safe change** tries each of the map's 155 settings on top of the fix. One is safe if no trial ends worse than under the present fix. It offers the safe one that betters the most trials. Ties go to the monitor higher in the rack, then to the shorter wait, with Off last. **Apply** picks that square of the map. A change to the fix or the strike time stops the search and withdraws its answer, and no other change does.

**“Safe” covers only these 77 trials, at this strike time.** A safe change can still lose the probe to the same fault at another second, or to other faults, such as those of the flight that's in the console.

Three things must always hold:
- Applying an offered change never makes any trial end worse.
- A square's ending is the one that the console gives when it's picked. Results for another fix or strike time are never shown as current.
- Neither the panel nor the strike time changes how a script or an older link flies.

## The rules that it keeps
These are proved for every script, and are about the same flight that the console draws. The claims are under `type Flight` in flight.stet, and rest on those in the other files named.

Three words are used below. A *script* is all that the reviewers did, and when. A *sweep* is the ten seconds for which Swap sensor fires the thrusters. A recovery's *experiment* is the flight flown again to see what it set off. Neither it nor any later one starts, and the recovery that it interrupted, if any, takes its remaining steps on time.

| Rule | What's proved | Where, in site/src |
|-|-|-|
| A monitor trips only after its required run of consecutive bad readings. | Every trip, whether it ran, stayed queued or was dropped, follows an unbroken run of bad readings that's as long as the wait in force when it tripped. The monitor was on from the first of those readings until the recovery started. Only a recovery by hand needs no trip. | script, monitor, protection |
| Only one recovery runs at a time. | No two recoveries overlap. The one that's running takes each step on time, and an interrupted or queued one takes none. The switches and thrusters obey those steps and nothing else, except that an interruption stops a sweep at once and for good. | alarms, sequencer, craft |
| Only a higher priority can interrupt it. | Until the flight ends, a recovery is cut short only by one of strictly higher priority, which starts that very second. | sequencer |
| The last available unit of a pair is never automatically marked failed. | The unit that a pair is using is never marked, so one is always left. When a recovery asks to give a unit up, that happens exactly if its partner is unmarked. A mark appears only by that reported step, and goes only when a reviewer clears it. | pair, protection |

Only a repair makes a dead unit work again. For every reading, in a flight or an experiment, a unit is dead exactly if the script has killed it and not repaired it since. A dead unit doesn't count as working, and a fault that it's given changes nothing. Those faults, and no others, are picked out for the “(already dead)” note. These claims are in script.stet and craft.stet.

A flight also lasts its four minutes unless the battery runs out, and no script makes it panic. A setting that's added to a script is the one in force for the rest of the flight.

That the protection acts when it should is proved a second at a time, and only tested over a whole flight. A monitor trips exactly when its count reaches its waiting time, and a good reading or switching it off clears the count. Choosing what runs next never loses a trip, answers one twice, or leaves one waiting while the probe is idle or running something lower.

### Recoveries by hand
These claims are in flight, protection, sequencer, causes, findings and script. The rules above on overlaps, interruptions and the last unit cover these recoveries too, and so do the findings below.

| Rule | What's proved | What's only tested |
|-|-|-|
| It starts the next second, or waits its turn. | Each line joins the queue, unless the probe has shut down. From the next second it starts, whatever its monitor's reading and switch, unless a recovery of equal or higher priority has the probe. It may wait behind those until the flight ends. That asking for it clears the monitor's count is proved a second at a time. | That a line runs its recovery only once, that a press adds the right line, and that a double press adds one. |
| A line has its recovery or a note. | A line by hand is picked out for a note exactly if its recovery never starts. That's “after the shutdown” if the probe had no power to hear it, and otherwise “never got its turn”, which no other kind of line gets. | The words, in the script and on the mark, and that the bar is drawn. |
| It's never shown as a trip, or blamed on anything. | A recovery is recorded as by hand exactly if a line of the script asked for it. No other recovery is blamed for it. | The words and signs on the page, including that no fault is blamed. |
| It's no part of the fix. | Adding its line leaves the fix as it was. | That the trials and an offer stay on the page, and that the map's flights keep the line. |
| A press changes no reading up to the playhead. | | All of it, on generated scripts. |
| Older scripts and links fly as before. | | That 240 scripts, half of them from before Run now, give the readings, recoveries, markings and endings that were recorded for them. |

### The board's findings
| Finding | What's proved | What's only tested |
|-|-|-|
| Interruptions | Every recovery that was cut short before the flight ended is listed once, with the second and the higher priority that took over. Nothing else is listed. | The list of trips that never got their turn. |
| Abandoned units | Every marking is listed once, with the recovery that made it and when a reviewer cleared it, if one did. No unit is ever marked without an entry. It's called healthy exactly if the script hadn't left it dead or shorted by then, and otherwise that fault is named. The tally is of just the healthy units in that list, up to a given second. | Whether a healthy unit had a glitch or nothing wrong. |
| Causes | A trip is blamed on the latest recovery whose experiment turns one of the trip's bad readings good, or on none if no experiment does. That recovery started before the trip. An experiment matches the flight until its recovery starts. After that the interrupted recovery, if any, takes each remaining step on time and nothing else is switched, a sweep runs its full time, and its units are dead or shorted just as the script says. Nothing is blamed for a “No signal” whose readings all came with both radios dead. | That the readings used for blame are the experiment's own, after its recovery starts. Which unit of a pair the interrupted recovery switches on. That nothing is blamed once both heaters or both sensors have long been dead. |
| Cycles | Every cycle really repeats, twice over, or three times for a single recovery. Wherever several recoveries run in the same order twice over, one cycle takes in both laps. | That a single recovery's three runs are always flagged, that no cycle is inside another, and that it's this flight's recoveries that are looked through. |
| So far | | That nothing that's done at the playhead or later changes the tallies there, or which trips are shown up to it, on generated scripts. That the tally of cycles looks through the recoveries that have started. |
| The ending | It's a shutdown exactly if the battery ran out, and otherwise unsettled exactly if the last minute has a bad reading. A flight never ends well if it gave up a healthy unit. | The second of the shutdown, the count of healthy units, and that a settled flight which gave up none is said to end well. |

### The trials and the search
These claims are in fix, trials, search and what_if, and hold for every script and strike time.

| Rule | What's proved | What's only tested |
|-|-|-|
| Applying an offered change never makes any trial end worse. | Picking the offer's square of the map makes just that change to the fix. No trial then ends worse, so none that survived shuts down, and those that ended well still do. “Worse” follows the order of endings under “Does the fix hold?”. | That **Apply** picks that square, and the count of healthy units by which two endings are compared. |
| The offer is the best safe change. | It betters as many trials as it says, and at least one. None of the 155 settings is safe and betters more, or as many and wins the tie. If there's no offer, no safe setting betters any. | The progress and **Stop**. |
| A square's ending is the console's. | Each trial has one square, with the endings that flying its script gives under the fix and under the usual settings. That script leaves the fix as it is. | That the rows and columns are the right 77, that a trial's script has just its two faults and the fix from 0:00, and that picking a square loads it. The marks, the counts and the list of the worse. |
| Results for another fix or strike time are never shown as current. | The squares and the search's answer can be read only by naming the fix and strike time that they were flown for, and there's no answer until all 155 settings have been tried. | That the panel names the present ones, and that an answer which is withdrawn stays so. |

The search is also tested against a plain model, which picks every square of the map and sorts the results. The trials and the search run in a worker, or on the page's own thread if that can't be loaded. Page tests don't use a real worker, so both ways were tried by hand. A search took about a second in the worker, and two without it.

### Where the proofs stop
These are only tested:
- **The probe's figures,** which the proofs take as given: each recovery's steps, length and priority, the limits that make a reading bad, and the lengths of a flight, a sweep and the last minute.
- **The physics,** such as that thrusters cost nothing once they've stopped.
- **Glitches, eclipses and solar noise.** Nothing proves that one in the script happens, in a flight or an experiment, or how long it lasts.
- **Editing the script:** that a new fault or other command is added, keeps the other lines, and never changes the past.
- **The order of the queue,** and that a marked unit never has power.
- **The map, the links, and all that the page says and draws,** which includes turning a click into a command.

Generated flights are checked against three plain models: an account of when each monitor should trip, a replay of the hardware from launch, and a reading of each unit's fault from the script. The replay also checks every experiment and cause, though it shares the real physics. Each experiment is also compared with a real flight in which reviewers let no more recoveries start. Page tests read back the figures, lists and lines. They have no limit on changes of address, so test/reload.mjs drags and reloads the built site in a real Chromium.

Nothing above depends on a check at run time. Outside the flight, an index or a sum that isn't proved safe is checked as it runs.

## What was decided where the brief is silent
- **Available** means not marked failed. The probe can't see real faults, so a dead spare is still available. It can therefore mark its only working unit failed, as in The last radio, and keep a dead one while the healthy one sits abandoned. It switches the last unit off and on again instead of marking it.
- **An interrupted recovery isn't resumed.** Its thrusters stop, and the switches are left as they are. That second's readings have already been taken, and no later one has the sweep's drift or power draw. In the interrupter's experiment, it takes its remaining steps, and its sweep runs its ten seconds.
- **A trip of lower or equal priority is queued,** by priority and then by age, and runs even if its reading has recovered.
- **A monitor doesn't count** while its own recovery is queued or running. Disabling it clears its count and drops its queued trip, which keeps its dot, even in the second that it tripped. That doesn't drop a request by hand or stop a recovery that has started. A new waiting time keeps the count, so a monitor that has already reached it shows “Next bad trips”, and trips on its next bad reading.
- **A request by hand is queued as a trip is,** and its button stays lit until it starts. Each line gets its own run, so a press while that same recovery is running or queued runs it once more afterward. One that never gets its turn has a diamond and a dotted line, and no bar.
- **A double press** is two presses of one button in the same second of the flight or, while it's flying, within half a second of real time. A link that has the same line twice in one second runs the recovery once, and both lines count that run as theirs.
- **A dead unit stays dead until it's repaired.** A fault that it's given meanwhile does nothing, then or after the repair, and its menu offers none. A link, or a kill that's added earlier, can still leave one in the script. Its line ends “(already dead)”, unless it's after the shutdown. Killing a shorted unit makes it dead. Commands in one second count in the script's order.
- **A new setting holds from the playhead on,** and replaces any later change to that setting.
- **Switching a monitor off and on in one second is no change,** since the second switch replaces the first. The monitor keeps its count and its queued trip. Like any new setting, it does replace later switches of that monitor. A link that's written by hand can have both lines, and then both are carried out.
- **“Ends well” judges only the four minutes.** A probe whose battery is draining fast at 4:00 still ends well, if no reading has gone bad by then.
- **One recovery set off another** if its experiment avoids the other's trip, and it's the latest of which that's true. So what an interruption leaves undone is put down to the interrupter. If the battery would have run out, it stays flat and the rest of the hardware and the interrupted recovery carry on, so that later faults still count. The console says so when it blames that recovery.
- **One culprit is named, where several recoveries may have had a part.** If one switches the radio off and a second cuts it short, the silence needed both, and only the second is blamed.
- **A recovery is blamed for a trip that it only brought forward.** So the console can name a culprit for trouble that was coming anyway. In A quiet cruise, run Shed loads by hand at 0:10 and kill Heater A at 0:20. Too cold's trip is put down to #1, and would have come eight seconds later without it.
- **A cycle** is several recoveries that run in the same order twice over, or one that runs three times outside such a pattern. Cycles may overlap, but a repeat that's wholly inside one isn't another.
- **Cycles go by repetition alone.** So unrelated faults can be flagged as one, such as three radio glitches that are a minute and a half apart and each followed by a full recovery.
- **A unit was wrongly abandoned** if, when it was marked, it had no fault or only a passing glitch.
- **The tally and the ending count each abandoned unit once,** even if a reviewer has since cleared its mark. So they understate how often the probe was wrong when it abandons one unit twice, and they can count a unit that's back in use. The list has an entry for each marking.
- **A monitor that's off keeps its wait,** as part of the fix. Changing that wait withdraws an offer, though no trial ends differently.
- **The squares are blank while their trials are flown,** which is from any change to the fix or the strike time until a moment after the slider rests. A blank square can still be picked.
- **A search that's stopped offers nothing,** since the best so far may not be the best. Picking a trial or another case doesn't stop one, unless that changes the fix or the strike time.
- **Cycles are numbered in the order of their first recoveries.** Where two frames overlap in a lane, they have different heights.

## Known faults
- A double click on a line's ✕ can remove two lines, since the next one moves under the pointer. Undo brings them back one at a time.
- Copy link can pass on a damaged address. If you add `#abc` to the address of the unchanged first case, that address stays, and is what's copied.
- Some displays lose detail. At 320 pixels wide, the 20× button is almost off the screen. High contrast hides the trips' dots and the map's chosen squares, and makes every bar look hollow. On paper, the map stops at about 18 s, and the readouts and dashed lines can't be read.

## The code
Everything is in site/src. A flight is a pure function of its script, so the page's state is little more than a script, a strike time and a playhead.

| | Files |
|-|-|
| The protection | monitor, sequencer, pair, alarms, protection |
| The probe and its flight | equipment, gauges, craft, script, flight, cases, review |
| The analysis | causes, cycles, findings, what_if, fix, trials, search |
| Lemmas, which a reader can skip | proofs/ |
| Words and geometry | wording, story, plot |
| The state | console, address |
| The views | app, and the other files that have a style sheet beside them |

It uses Stet's look, icons, menus, dialog, toasts, tooltips, shortcuts, list_keys, data_table, tree_view and undo. It leaves out these parts:
- **data_table for the map of endings,** which is five groups of radio buttons, with nothing to sort or filter.
- **data_table's cell cursor for the trials,** which opens a whole row and selects blocks to edit. Here each square is a button with its own tooltip. The table itself is a data_table.
- **zoomable,** since the whole flight fits, and a drag on the timeline moves the playhead.
- **panes,** since the monitors' rows have to stay lined up with their lanes.
- **sortable,** since the script's order is set by time and the priorities are fixed.
- **tabs,** since the findings are meant to be seen together.
