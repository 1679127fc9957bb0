// Why an experiment goes as it should, and hears nothing once both radios are dead.
part of causes

proof fn dead_radios_are_silent(craft: Craft, before: Craft, script: Script, second: Int) {
  require has_the_faults(before, script, second) and craft.reads_as_due_after(before)
  claim if has_no_radio(script, second) { craft.readings.is_bad(:no_signal) }
}

// Shows the prover which deed accounts for this second.
proof fn deed_is_all(
  deed: Deed?,
  run: Run,
  flight: Flight,
  craft: Craft,
  before: Craft,
  second: Size,
) {
  require is_left_to_do(action_of(deed), run, flight, second)
  require craft.has_done_just(deed, false, before), craft.reads_as_due_after(before)
  require has_the_faults(craft, flight.script, second + 1)
  claim goes_on_without(run, flight, craft, before, second)
}
