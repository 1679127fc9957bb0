// The flights that the board has been asked to look at.
import ./craft { Fault }
import ./equipment { Kind, Side, Unit }
import ./script { Command, Entry, Script, Second }

pub table Case | title: Str {
  shutdown     | "The unexplained shutdown"
  textbook     | "A textbook rescue"
  last_radio   | "The last radio"
  long_night   | "The long night"
  too_patient  | "Too patient"
  blank        | "A quiet cruise"
}

pub fn briefing_of(case: Case) -> Text {
  match case {
    :shutdown => "Halcyon went dark after a ten-second sensor glitch that would have passed by "
      + "itself. Nobody knew that its spare heater had a short. Fly it, watch each rescue set off "
      + "the next, and then find a waiting time that saves it."
    :textbook =>
      "Radio A dies, one monitor trips, and the spare takes over. This is the protection "
        + "doing just what it was built for. See what happens if you kill Radio B as well."
    :last_radio => "A burst of solar noise gets a good radio blamed, and the spare has been dead "
      + "since launch. It's the last radio, so the probe can never give up on it. Can you bring "
      + "Radio A back?"
    :long_night => "Nothing aboard is broken. A minute in shadow runs the battery low, and the "
      + "recoveries fight over the heater until long after the Sun is back."
    :too_patient => "To stop false alarms, someone made the cold monitor wait for twenty readings. "
      + "Then a heater really did fail. How long could it have afforded to wait?"
    :blank => "A healthy probe, and four quiet minutes. Pick a unit, and break it."
  }
}

pub fn script_of(case: Case) -> Script {
  entries: List<Entry> = match case {
    :shutdown => [fault(0, :heater, :b, :short), fault(10, :sensor, :a, :glitch)]
    :textbook => [fault(10, :radio, :a, :dead)]
    :last_radio => [fault(0, :radio, :b, :dead), at(15, :enter(:noise))]
    :long_night => [at(5, :enter(:eclipse))]
    :too_patient => [at(0, :set_wait(:too_cold, 20)), fault(10, :heater, :a, :dead)]
    :blank => []
  }

  Script.of(entries)
}

fn at(second: Second, command: Command) -> Entry { Entry { at: second, command } }

fn fault(second: Second, kind: Kind, side: Side, what: Fault) -> Entry {
  at(second, :inject(Unit { kind, side }, what))
}
