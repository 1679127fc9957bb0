// The console's state: the review, its history for Undo with any drag that's under way, and the
// playhead with how it's moving. The flight and its findings follow from the review.
import extra/undo
import ./alarms { Alarm }
import ./cases { Case }
import ./causes { find_causes }
import ./change { Change }
import ./findings
import ./fix { fix_of }
import ./flight { fly }
import ./monitor { Wait }
import ./notes
import ./review { Review }
import ./script { Command, Script, Second }
import ./trials { Setup, StrikeTime, Trial }
import ./what_if

pub table Speed | seconds_a_second: Int {
  slow          | 1
  brisk         | 5
  fast          | 20
}

pub var review = Review(Case.shutdown)
pub var speed = Speed.brisk
pub var is_flying = false
var playhead: Second = 0
var history = undo.History<Review>.new()

// A drag joins the history when it ends, and only if it has changed something.
var before_drag: Review? = none
pub live is_dragging = @before_drag is not none
live has_dragged = @before_drag is some(before) and before != @review

pub live can_undo = @has_dragged or @history.can_undo()
pub live can_redo = not @has_dragged and @history.can_redo()
pub live script = @review.script
pub live flight = fly(@script)
pub live lines = notes.lines_of(@flight)
pub live causes = find_causes(@flight)
pub live interruptions = findings.interruptions(@flight)
pub live cycles = findings.cycles(@flight)
pub live retirements = findings.retirements(@flight)
pub live outcome = findings.outcome(@flight)
pub live setup = Setup { fix: fix_of(@script), strike: @review.strike }

// A change to the script can end the flight before the playhead.
pub live now: Second = min(@playhead, @flight.last_second())
pub live frame = @flight.frames[@now]
pub live has_ended = @now == @flight.last_second()
pub live running = if @frame.craft.is_shut_down() { none } else { @flight.running_at(@now) }

// The recovery that the console explains, which is the last to have started.
pub live latest = @flight.runs.find_last_where(run => run.start <= @now)

task keep_flying {
  run while @is_flying
  restart on @speed

  while not @has_ended {
    await sleep(1s / @speed.seconds_a_second)
    move_playhead(@now + 1)
  }

  @is_flying = false
}

fn move_playhead(second: Int) { @playhead = second.clamp(0, @flight.last_second()) }

// Stops the flight at this second, or at the nearest that it has.
pub fn go_to(second: Int) {
  @is_flying = false
  move_playhead(second)
}

pub fn fly_or_pause() {
  if @has_ended and not @is_flying { @playhead = 0 }
  @is_flying = not @is_flying
}

pub fn set_speed(chosen: Speed) { @speed = chosen }

// Each change can be undone, unless it changed nothing.
fn change_to(take changed: Review) {
  end_drag()
  if changed != @review { @history.record(replace(edit @review, changed)) }
}

fn change_script(take changed: Script) { change_to(Review { ..@review, script: changed }) }

pub fn undo_change() {
  end_drag()
  @history.undo(edit @review)
}

pub fn redo_change() {
  end_drag()
  @history.redo(edit @review)
}

pub fn open_case(case: Case) {
  change_to(Review(case))
  go_to(0)
}

// Starts from a review that came in a link, with nothing to undo.
pub fn load(take linked: Review) {
  @review = linked
  @before_drag = none
  @history.clear()
  go_to(0)
}

// Gives a command at the playhead.
pub fn send(command: Command) {
  if @has_ended { return }
  var changed = @script
  changed.add(@now, command)
  change_script(changed)
}

// A slider sends many values in one drag, and Undo takes them back together.
pub fn drag_wait(alarm: Alarm, wait: Wait) {
  if @has_ended { return }
  begin_drag()
  @review.script.add(@now, :set_wait(alarm, wait))
}

pub fn drag_strike(strike: StrikeTime) {
  begin_drag()
  @review.strike = strike
}

fn begin_drag() {
  if @before_drag is none { @before_drag = @review }
}

// slider.stet calls this when a slider is let go. Any other change ends a drag too.
pub fn end_drag() {
  if @before_drag.take() is some(before) and before != @review { @history.record(before) }
}

pub fn remove_entry(position: Size) {
  var changed = @script
  changed.remove(position)
  change_script(changed)
}

// Sets a monitor for the whole flight, and goes back to the launch.
pub fn try_change(change: Change) {
  change_script(what_if.with_change(@script, change))
  go_to(0)
}

pub fn open_trial(trial: Trial) {
  change_to(Review { ..@review, case: :blank, script: trial.script(@setup) })
  go_to(0)
}
