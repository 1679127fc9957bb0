// What the probe believes about a pair of units. It can't see their real faults, so to it a unit is
// available for as long as it isn't marked failed.
import ./equipment { Side, other_than }

pub type Pair {
  pub readonly active: Side = :a,
  is_a_marked: Bool = false,
  is_b_marked: Bool = false,
}
  // There's always a unit left, and it's the one that the probe uses.
  claim if @active == :a { not @is_a_marked } else { not @is_b_marked }

pub fn Pair.new() -> Pair {
  claim every side: Side { not result.is_marked(side) }

  Pair {}
}

pub fn Pair.is_marked(self, side: Side) -> Bool {
  if side == :a { @is_a_marked } else { @is_b_marked }
}

// Marks the active unit failed and moves to the spare. Returns false if there's no spare.
pub fn Pair.retire_active(edit self) -> Bool {
  claim result == every side: Side { not (old self).is_marked(side) }
  claim if result { @is_marked(old @active) and @active != old @active }
  claim if not result { identical(self, old self) }
  claim any side: Side { not @is_marked(side) }

  spare = other_than(@active)
  if @is_marked(spare) { return false }
  self = Pair { active: spare, is_a_marked: @active == :a, is_b_marked: @active == :b }
  true
}

// Clears a unit's mark, so that it's the spare again. Only a reviewer does this.
pub fn Pair.restore(edit self, side: Side) {
  claim not @is_marked(side) and @active == old @active
  claim @is_marked(other_than(side)) == (old self).is_marked(other_than(side))

  if side == :a { @is_a_marked = false } else { @is_b_marked = false }
}

test "the first unit is given up, and the last is kept until the first is restored" {
  var pair = Pair()
  expect pair.retire_active() and pair.active == :b and pair.is_marked(:a)
  expect not pair.retire_active() and pair.active == :b and not pair.is_marked(:b)
  pair.restore(:a)
  expect pair.retire_active() and pair.active == :a and pair.is_marked(:b)
}
