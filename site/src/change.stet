// One of the map's 155 settings, which is also what the search for a safe change tries and offers.
import ./alarms { Alarm }
import ./monitor { Wait, longest_wait }

pub type Choice = off | waits(Wait)

pub data Change { alarm: Alarm, choice: Choice }

// In the order of a row of the map.
pub const choices: List<Choice> =
  [Choice.off] + List.filled_by(longest_wait, i => Choice.waits(Wait(i + 1)))

pub fn changes_to(alarm: Alarm) -> List<Change> { choices.map(choice => Change { alarm, choice }) }
