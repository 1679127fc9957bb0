// Looks for the one change to a fix that betters the most trials, and worsens none.
import ./alarms { Alarm }
import ./findings { Outcome }
import ./monitor { Wait, longest_wait }
import ./trials { Setup, all_trials, is_worse }

// One of the map's settings. No wait means that the monitor is switched off.
pub data Change { alarm: Alarm, choice: Wait? }

const choices: List<Wait?> = List.filled_by(longest_wait + 1, i => Wait.of(i + 1))

// Ties go to the earlier of these: down the rack, and from the shortest wait to Off.
pub const changes: List<Change> =
  Alarm.all.flat_map(alarm => choices.map(choice => Change { alarm, choice }))

fn Change.made_to(self, setup: Setup) -> Setup {
  Setup { ..setup, fix: setup.fix.changed(@alarm, @choice) }
}

pub data Offer { change: Change, bettered: Int }

pub type Answer = offer(Offer) | nothing_safe

// It tries one change at a time, so that it can show its progress and be stopped.
pub type Search {
  setup: Setup,
  // Each trial's ending under the present fix.
  endings: List<Outcome>,
  pub readonly tried: Size = 0,
  best: Offer? = none,
}

pub fn Search.new(setup: Setup) -> Search {
  Search { setup, endings: all_trials.map(trial => trial.ending(setup)) }
}

pub fn Search.is_done(self) -> Bool { @tried == changes.size }

// The search with one more change tried.
pub fn Search.advanced(self) -> Search {
  require not @is_done()

  change = changes[@tried]
  var best = @best
  if @bettered_if_safe(change) is some(bettered) and bettered > (best?.bettered else 0) {
    best = Offer { change, bettered }
  }

  Search { ..self, tried: @tried + 1, best }
}

// How many trials the change betters, or none if it worsens any.
fn Search.bettered_if_safe(self, change: Change) -> Int? {
  changed = change.made_to(@setup)
  var bettered = 0
  for i, trial in all_trials {
    ending = trial.ending(changed)
    if is_worse(ending, @endings[i]) { return none }
    if is_worse(@endings[i], ending) { bettered += 1 }
  }

  bettered
}

// There's no answer until it's done, and none for another fix or strike time.
pub fn Search.answer_for(self, setup: Setup) -> Answer? {
  if setup != @setup or not @is_done() { return none }
  if @best is some(offer) { :offer(offer) } else { :nothing_safe }
}
