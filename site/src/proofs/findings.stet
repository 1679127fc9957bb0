// Why the list of abandoned units accounts for every mark.
part of findings

spec fn is_true_of(retirement: Retirement, flight: Flight) -> Bool {
  opaque

  was_marked(retirement, flight)
    and is_judged_fairly(retirement, flight.script)
    and stayed_marked(retirement, flight)
}

// A mark is either new, and has just been listed, or was there a second ago.
proof fn marks_stay_covered(found: [Retirement], flight: Flight, at: Int) {
  require 0 <= at < flight.frames.size
  require every it in found { is_true_of(it, flight) }
  require if flight.frames[at].deed is some(:marked(unit)) {
    found.last() is some(last) and last.unit == unit and last.at == at
  }

  require every unit: Unit {
    if at > 0 and flight.frames[at - 1].is_marked(unit) {
      any it in found { it.covers(unit, at - 1) }
    }
  }

  claim every unit: Unit {
    if flight.frames[at].is_marked(unit) {
      any it in found { it.covers(unit, at) }
    }
  }
}

// Gathers what the flight's claims say about one marking, which spares the prover a long search.
proof fn marking_is_a_step(unit: Unit, at: Int, flight: Flight) {
  require 0 <= at < flight.frames.size and flight.frames[at].deed == Deed.marked(unit)
  claim at > 0 and not flight.frames[at - 1].is_marked(unit)
  claim is_due(Action.retire(unit.kind), flight.runs, at)
  claim flight.frames[at - 1].craft.lasting_fault(unit) == flight.script.lasting_fault(unit, at)
}
