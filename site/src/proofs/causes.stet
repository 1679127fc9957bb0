// Why an experiment hears nothing once both radios are dead.
part of causes

proof fn dead_radios_are_silent(craft: Craft, before: Craft, script: Script, second: Int) {
  require has_the_faults(before, script, second) and craft.reads_as_due_after(before)
  claim if has_no_radio(script, second) { craft.readings.is_bad(:no_signal) }
}
