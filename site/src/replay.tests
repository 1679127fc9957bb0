// A plain model of the hardware, to check flights and experiments against. It uses neither the
// protection nor the code that flies them.
import ./alarms { steps_of }
import ./craft { Craft }
import ./equipment { Side, Unit, other_than }
import ./script { Script, flight_seconds }
import ./sequencer { Run }

// The hardware at each second, had just these recoveries run.
pub fn replay(script: Script, runs: [Run], stops_at_shutdown: Bool = true) -> List<Craft> {
  var craft = Craft(), history = List<Craft>()
  var in_use = [Side.a; 3], marked = Set<Unit>()
  for second in 0..=flight_seconds {
    if second > 0 { craft.advance() }
    if stops_at_shutdown and craft.readings.battery == 0 { return history + [craft] }

    // A recovery is interrupted here only if the one that took over is among those that run.
    for i in 1..runs.size {
      due_to_end = runs[i - 1].start + runs[i - 1].request.alarm.length
      if runs[i].start == second and second < due_to_end { craft.stop_sweep() }
    }

    for i, run in runs {
      is_cut_short = i + 1 < runs.size and runs[i + 1].start <= second
      for step in steps_of(run.request.alarm) {
        if run.start + step.at != second or is_cut_short { continue }
        match step.action {
          :switch_off(kind) => craft.obey(:switched_off(kind))
          :switch_on(kind) => craft.obey(:switched_on(Unit { kind, side: in_use[Int(kind)] }))
          :sweep => craft.obey(:swept)
          :retire(kind) => {
            side = in_use[Int(kind)]
            if marked.has(Unit { kind, side: other_than(side) }) { continue }
            _ = marked.add(Unit { kind, side })
            in_use[Int(kind)] = other_than(side)
          }
        }
      }
    }

    for entry in script.entries.filter(it => it.at == second) {
      match entry.command {
        :inject(unit, fault) => craft.inject(unit, fault)
        :repair(unit) => craft.repair(unit)
        :enter(hazard) => craft.enter(hazard)
        :restore(unit) => _ = marked.swap_remove(unit)
        :set_wait(_, _) | :set_enabled(_, _) | :run_by_hand(_) => {}
      }
    }

    history.push(craft)
  }

  history
}
