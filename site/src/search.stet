// Looks for the one change to a fix that betters the most trials, and worsens none.
import ./alarms { Alarm }
import ./change { Change, changes_to }
import ./findings { Outcome }
import ./fix { fix_of }
import ./script { Script }
import ./trials { Setup, StrikeTime, all_trials, is_worse }
import ./what_if { with_change }

// Ties go to the earlier of these: down the rack, and from the shortest wait to Off.
pub const changes: List<Change> =
  Alarm.all.flat_map(alarm => changes_to(alarm).sorted_by(change => change.choice == :off))

fn setup_with(change: Change, setup: Setup) -> Setup {
  Setup { ..setup, fix: setup.fix.changed(change) }
}

pub data Offer { change: Change, bettered: Int }

pub type Answer = offer(Offer) | nothing_safe

// It tries one change at a time, so that it can show its progress and be stopped.
pub type Search {
  setup: Setup,
  // Each trial's ending under the present fix.
  endings: List<Outcome>,
  pub readonly tried: Size = 0,
  best: Offer? = none,
}
  claim @endings == all_trials.map(trial => trial.ending(@setup))
  claim @tried <= changes.size and is_best_of_first(@tried, @best, @setup)

spec fn is_safe(change: Change, setup: Setup) -> Bool {
  every trial in all_trials {
    not is_worse(trial.ending(setup_with(change, setup)), trial.ending(setup))
  }
}

spec fn bettered_by(change: Change, setup: Setup) -> Int {
  all_trials.count(trial => is_worse(trial.ending(setup), trial.ending(setup_with(change, setup))))
}

// The best is safe, and betters as many trials as it says, which is some. No safe change betters
// more, and none that would win a tie betters as many. If there's no best, none betters any.
spec fn is_best_of_first(count: Int, best: Offer?, setup: Setup) -> Bool {
  is_unbeaten = every other: Change {
    if place_of(other) < count and is_safe(other, setup) {
      most = best?.bettered else 0
      wins_a_tie = best is some(offer) and place_of(other) < place_of(offer.change)
      if wins_a_tie { bettered_by(other, setup) < most } else { bettered_by(other, setup) <= most }
    }
  }

  is_unbeaten
    and if best is some(offer) {
      place_of(offer.change) < count
        and is_safe(offer.change, setup)
        and 0 < offer.bettered
        and offer.bettered == bettered_by(offer.change, setup)
    }
}

// Ties go to the monitor higher in the rack, then to the shorter wait, with Off last.
spec fn place_of(change: Change) -> Int {
  Int(change.alarm) * 31 + if change.choice is :waits(wait) { wait - 1 } else { 30 }
}

// Every setting is tried, once, and in that order.
proof fn is_tried_in_turn(turn: Int) {
  require 0 <= turn < changes.size
  claim every change: Change { place_of(change) < changes.size }
  claim every change: Change { (place_of(change) == turn) == (change == changes[turn]) }
}

pub fn Search.new(setup: Setup) -> Search {
  Search { setup, endings: all_trials.map(trial => trial.ending(setup)) }
}

pub fn Search.is_done(self) -> Bool { @tried == changes.size }

// The search with one more change tried.
pub fn Search.advanced(self) -> Search {
  require not @is_done()
  claim result.setup == @setup and result.tried == @tried + 1

  proof is_tried_in_turn(@tried)
  change = changes[@tried]
  var best = @best
  if @bettered_if_safe(change) is some(bettered) and bettered > (best?.bettered else 0) {
    best = Offer { change, bettered }
  }

  Search { ..copy self, tried: @tried + 1, best }
}

// How many trials the change betters, or none if it worsens any.
fn Search.bettered_if_safe(self, change: Change) -> Int? {
  claim (result is not none) == is_safe(change, @setup)
  claim if result is some(count) { count == bettered_by(change, @setup) }

  changed = setup_with(change, @setup)
  var bettered = 0
  for i, trial in all_trials {
    ending = trial.ending(changed)
    if is_worse(ending, @endings[i]) { return none }
    if is_worse(@endings[i], ending) { bettered += 1 }
  }

  bettered
}

// There's no answer until it's done, and none for another fix or strike time.
pub fn Search.answer_for(self, setup: Setup) -> Answer? {
  claim (result is not none) == (setup == @setup and @tried == changes.size)
  claim match result {
    some(:offer(offer)) => is_best_of_first(changes.size, offer, setup)
    some(:nothing_safe) => is_best_of_first(changes.size, none, setup)
    none => true
  }

  if setup != @setup or not @is_done() { return none }
  if @best is some(offer) { :offer(offer) } else { :nothing_safe }
}

// Whatever the script, applying what's offered for it never makes any trial end worse. So it never
// loses a probe that survived, and a trial that ended well still does.
pub proof fn applying_does_no_harm(
  search: Search,
  script: Script,
  strike: StrikeTime,
  offer: Offer,
) {
  spec present = Setup { fix: fix_of(script), strike }
  spec applied = Setup { fix: fix_of(with_change(script, offer.change)), strike }

  require search.answer_for(present) == Answer.offer(offer)

  claim every trial in all_trials { not is_worse(trial.ending(applied), trial.ending(present)) }
  claim every trial in all_trials {
    (before, after) = (trial.ending(present), trial.ending(applied))
    (before is :shut_down(_) or after is not :shut_down(_))
      and (before != :sound or after == :sound)
  }
}
