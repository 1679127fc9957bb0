# Reviews

## 2027-01-09, after Run now (5a5a6b0)
One small bug. None was found in the protection, the findings or Run now.

All of this was tried on the built site in Chromium, served from a subfolder:
- **Against a separate model, in Python:** 500 generated scripts with 2,465 recoveries, and with commands crowded into one second or at either end of the flight. Their endings, bars, interruptions, markings, causes, queue times and sampled readings all agreed. So did 25 whole maps and six grids of trials.
- **With a mouse, keys and emulated touch:** double presses at each speed, Undo and Redo, long drags in flight, reloads and copied links, a change during a search, Apply, and widths from 390 to 1,400 pixels. The first offer was also safe at five other strike times. A link with 1,200 presses opens in under a second.

### Bugs
1. **A reload just after a long drag loses the latest changes, without warning.** The window was under half a second after the drag below, and about a second at most after others.
   - Input: in A quiet cruise, drag the strike time from 0:10 to 2:00 over two seconds, let go, and reload 0.3 s later.
   - Right answer: 2:00. README.md says that the link keeps the strike time, and that a reload brings the same flight back.
   - What it did: it came back at 1:54 or 1:56, three times out of three. A press of Run now between the drag and an immediate reload was lost too. Once, after a five-second drag of a wait in flight, then Undo and Redo, a reload brought back none of that drag's 92 lines. Copy link was right whenever it was tried.

### For the owner to decide
Each of these follows the rules in README.md, but could mislead a reviewer.
- **“So far” can miss a cycle, depending on what happens later.** In A quiet cruise, start an eclipse at 0:00 and press Off target's Run now at 0:06. Swap heater → Shed loads has run twice over by 1:04, but the tally says “0 cycles” until 2:25, because those laps are inside a longer cycle that's completed at 2:51. Switch Too cold off at 2:50, and the tally at 1:04 becomes “1 cycle”.
- **A press can go unanswered, with little to say so.** Short Radio A at 0:10 in A quiet cruise, and press No signal's Run now at 1:00. It's still queued at the shutdown, at 2:25. Its script line says “Swap radio is run by hand”, with no note, so the board could conclude that the swap was tried and didn't help. The ticket says that it starts the next second, which SPEC.md's priorities don't allow here.
- **A recovery that was cut short is blamed for what the interruption did.** In A quiet cruise, press No signal's Run now at 0:20 and Too hot's at 0:21. #2 interrupts #1 while the radio is off, and the “No signal” trip that follows is put down to #1 alone, though it wouldn't have come without #2.
- **“Ends well” can describe a probe that's about to die.** Short Sensor A at 3:35 in A quiet cruise. It ends well, with the battery at 42.5% and losing over 2% a second.
- **A double click on a script line's ✕ removes the next line too,** since that one moves under the pointer. Undo brings them back one at a time.
- **The gaps that README.md already names are still there.** The long night's #9 is blamed on #6, which only brought it forward. Three radio glitches, 90 s apart, are flagged as a cycle. Three wrong markings of two radios count as two.

## 2027-01-09, a second look (98db993)
One more small bug, on the timeline. The items above weren't tried again.

All of this was tried on the released site in Chromium, where the review above hadn't looked:
- **The search, against a separate model:** 41 searches from ten starting setups, with each offer applied until none was left. Every answer and every grid of trials agreed.
- **About 1,000 random clicks, drags and keys,** paused and in flight. At 39 points along the way, the page showed what a fresh load of its link did. Undoing everything gave the case back, and redoing it gave the same link.
- **Links and history:** Back and Forward with and without the browser's cache, a link pasted over unsaved work, links that were cut, unpadded or escaped, and Copy link over plain HTTP.
- **The rest:** shortcuts from sliders, menus and the dialog, the focus when a flight ends, tooltips during Undo, the three speeds against a clock, editing the end of a 1,200-line script, narrow phones, high contrast and the print styles.

### Bugs
1. **Switching a monitor off in the second that its trip is queued erases that trip from the timeline.** No reading, recovery or ending is affected.
   - Input: in The unexplained shutdown, step to 0:34. No signal has just tripped, so it shows “Queued” and has a dot at 0:34. Switch it off.
   - Right answer: the trip is dropped from the queue, and its dot stays, as it does if the monitor is switched off at 0:35. The trip has already happened, and README.md says that a new command never changes the past.
   - What it did: the dot went, so nothing on the page shows that No signal ever tripped. The long night does the same at 0:49.

### For the owner to decide
- **The very first “safe” offer can lose the probe.** README.md and the page both name this gap. With the usual settings and strike time, apply the offer, “Off target waits 15 s”, and move the strike time to 0:02, 0:03 or 0:04. Three eclipse trials that used to survive now shut down. By the model, the offers found at 0:30, 1:00 and 2:00 also lose the probe at other strike times.
- **A trip that an interruption caused can be put down to the faults.** In A textbook rescue, press Low battery's Run now at 0:21. Dead Radio A has been given up, and Shed loads keeps healthy Radio B from coming on. The “No signal” trip at 0:28 reads “The injected faults were enough to trip it”, though it never comes without the press. Press at 0:22 instead, and Shed loads is blamed. Both follow README.md's rule for blame.
- **Switching a monitor off and on while paused doesn't clear its count.** In Too patient at 0:30, Too cold goes from “9 of 20 bad” to “Disabled” and back to “9 of 20 bad”. The second change replaces the first, but README.md also says that disabling clears the count.
- **Copy link can pass on a damaged link.** With the first case unchanged, add `#abc` to the address. The damaged address stays, and is what's copied.
- **Some displays lose a little.** At 320 pixels wide, the 20× button is almost wholly off the screen. In high contrast, the trips' dots and the map's ring round the present setting go, and ordinary bars look hollow, like those by hand. With the print styles at a page's width, the map stops at about 19 s, and the readouts and dashed lines can't be read.
