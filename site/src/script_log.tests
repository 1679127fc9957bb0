import test_tabs { css, open_tab, wait }
import ./equipment { Unit }
import ./page_helpers { go_to, outcome, pick, run_now, script_lines, shutdown_lines, time_shown }
import ./review { Review }
import ./script { Command, Entry, Script }

with test_tabs

test "commands join the script in order of time, and are marked on the timeline" {
  tab = open_tab("/")
  go_to(tab, 5)
  tab.click("Too hot monitor")
  tab.click("Eclipse")
  expect script_lines(tab)
    == [shutdown_lines[0], "0:05 “Too hot” is disabled", "0:05 Eclipse for 60 s", shutdown_lines[1]]
  expect tab.count(css(".mark")) == 3
  tab.click("0:10 Sensor A glitches for 10 s")
  expect time_shown(tab) == "T+0:10"
}

test "a command that the probe doesn't live to see says so" {
  tab = open_tab("/")
  go_to(tab, 100)
  tab.click("Solar noise")
  go_to(tab, 0)
  pick(tab, "Sensor A", "Short it, to drain power")
  pick(tab, "Sensor B", "Short it, to drain power")
  expect script_lines(tab).last() == "1:40 Solar noise for 15 s (after the shutdown)"
}

test "a command in the very second of the shutdown comes too late as well" {
  tab = open_tab("/")
  tab.click("Remove 0:00 Heater B gets a short")
  for second in [224, 225] {
    go_to(tab, second)
    tab.click("Solar noise")
  }

  go_to(tab, 0)
  pick(tab, "Heater B", "Short it, to drain power")
  expect outcome(tab) == "Shuts down at 3:45"
  expect script_lines(tab)[2..]
    == ["3:44 Solar noise for 15 s", "3:45 Solar noise for 15 s (after the shutdown)"]
}

test "a line by hand that's still queued at the shutdown says so, wherever the playhead is" {
  tab = open_tab("/")
  run_now(tab, 60, :no_signal)
  noted = "1:00 Swap radio is run by hand (never got its turn)"
  for second in [0, 60, 225] {
    go_to(tab, second)
    expect script_lines(tab) == shutdown_lines + [noted]
    expect tab.attribute(css(".mark:not(.trouble)"), "data-tip") == noted
  }

  tab.click("Remove 0:00 Heater B gets a short")
  expect script_lines(tab)[1] == "1:00 Swap radio is run by hand"
  expect tab.attribute(css(".mark:not(.trouble)"), "data-tip") == script_lines(tab)[1]
  expect tab.is_visible("#4 Swap radio at 1:01, by hand")
}

test "a line by hand that only has to wait has no note" {
  tab = open_tab("/")
  run_now(tab, 60, :low_battery)
  expect script_lines(tab)[2] == "1:00 Shed loads is run by hand"
  expect tab.is_visible("#5 Shed loads at 1:22, by hand")
}

test "a recovery by hand has had its turn if it starts in the flight's last second" {
  tab = open_tab("/?flight=blank")
  run_now(tab, 238, :low_battery)
  run_now(tab, 239, :no_signal)
  expect script_lines(tab)
    == ["3:58 Shed loads is run by hand", "3:59 Swap radio is run by hand (never got its turn)"]
  tab.click("Remove 3:58 Shed loads is run by hand")
  expect script_lines(tab) == ["3:59 Swap radio is run by hand"]
  expect tab.is_visible("#1 Swap radio at 4:00, by hand")
}

test "a line by hand that's after the shutdown has just that note, and so has its mark" {
  var linked = Review(:shutdown)
  linked.script.add(224, :run_by_hand(:low_battery))
  linked.script.add(225, :run_by_hand(:low_battery))
  linked.script.add(225, :enter(:noise))
  tab = open_tab("/?flight=shutdown#{linked.to_link()}")
  expect script_lines(tab)[2..] == [
    "3:44 Shed loads is run by hand (never got its turn)",
    "3:45 Shed loads is run by hand (after the shutdown)",
    "3:45 Solar noise for 15 s (after the shutdown)",
  ]
  expect tab.is_visible("3:45 Shed loads is run by hand (after the shutdown), Solar noise for 15 s")
}

test "a link's two lines by hand in one second share one recovery, so neither has a note" {
  twice = Entry { at: 10, command: :run_by_hand(:no_signal) }
  linked = Review { case: :blank, script: Script.of([twice, twice]) }
  tab = open_tab("/?flight=blank#{linked.to_link()}")
  expect script_lines(tab) == ["0:10 Swap radio is run by hand", "0:10 Swap radio is run by hand"]
  expect tab.count(css(".queued")) == 1 and tab.count(css(".queued.by-hand")) == 1
  expect tab.count(css(".bar")) == 1 and tab.is_visible("#1 Swap radio at 0:11, by hand")
}

test "a link's faults are noted as already dead by the script's order, even within a second" {
  (a, b) = (Unit { kind: :radio, side: :a }, Unit { kind: :radio, side: :b })
  commands: List<Command> = [
    :inject(a, :short), :inject(a, :dead), :inject(a, :glitch), :inject(b, :glitch), :restore(a),
    :inject(a, :dead), :repair(a), :inject(a, :glitch),
  ]
  linked = Review {
    case: :blank,
    script: Script.of(commands.map(command => Entry { at: 10, command })),
  }

  expect script_lines(open_tab("/?flight=blank#{linked.to_link()}")) == [
    "0:10 Radio A gets a short",
    "0:10 Radio A dies",
    "0:10 Radio A glitches for 10 s (already dead)",
    "0:10 Radio B glitches for 10 s",
    "0:10 Radio A has its failed mark cleared",
    "0:10 Radio A dies (already dead)",
    "0:10 Radio A is repaired",
    "0:10 Radio A glitches for 10 s",
  ]
}

test "a fault for a dead unit says only that it's too late, if it's after the shutdown" {
  var linked = Review(:shutdown)
  abandoned = Unit { kind: :sensor, side: :a }
  linked.script.add(100, :inject(abandoned, :dead))
  linked.script.add(224, :inject(abandoned, :short))
  linked.script.add(225, :inject(abandoned, :short))
  tab = open_tab("/?flight=shutdown#{linked.to_link()}")
  expect outcome(tab) == "Shuts down at 3:45"
  expect script_lines(tab)[3..] == [
    "3:44 Sensor A gets a short (already dead)",
    "3:45 Sensor A gets a short (after the shutdown)",
  ]
}

test "a phone shows the whole of a line's note" {
  var linked = Review(:textbook)
  linked.script.add(100, :inject(Unit { kind: :radio, side: :a }, :glitch))
  tab = open_tab("/?flight=textbook#{linked.to_link()}")
  tab.resize(390, 800)
  wait(1s)
  cell = css(".script td", text: "Radio A glitches for 10 s (already dead)")
  expect not tab.overflows_horizontally(cell)
}
