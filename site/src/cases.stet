// The flights that the board has been asked to look at.
import ./craft { Fault }
import ./equipment { Kind, Side, Unit }
import ./script { Command, Entry, Script, Second }

pub table Case | title: Str {
  shutdown     | "The unexplained shutdown"
  textbook     | "A textbook rescue"
  last_radio   | "The last radio"
  long_night   | "The long night"
  too_patient  | "Too patient"
  blank        | "A quiet cruise"
}

pub fn script_of(case: Case) -> Script {
  entries: List<Entry> = match case {
    :shutdown => [fault(0, :heater, :b, :short), fault(10, :sensor, :a, :glitch)]
    :textbook => [fault(10, :radio, :a, :dead)]
    :last_radio => [fault(0, :radio, :b, :dead), at(15, :enter(:noise))]
    :long_night => [at(5, :enter(:eclipse))]
    :too_patient => [at(0, :set_wait(:too_cold, 20)), fault(10, :heater, :a, :dead)]
    :blank => []
  }

  Script { entries }
}

fn at(second: Second, command: Command) -> Entry { Entry { at: second, command } }

fn fault(second: Second, kind: Kind, side: Side, what: Fault) -> Entry {
  at(second, :inject(Unit { kind, side }, what))
}
