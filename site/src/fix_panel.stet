// The fix, and how it fares against every fault.
import worker
import ./console
import ./safe_change { SafeChange }
import ./signs { Key }
import ./slider { Slider }
import ./trial_grid { TrialGrid }
import ./trials { Grid, Square, latest_strike }
import ./wording { clock }

pub view FixPanel() {
  var grid: Grid? = none
  live squares = @grid?.squares_for(console.setup)

  // That's 154 flights, so it waits for a slider to settle, and flies them off the page's thread
  // unless the worker can't be loaded.
  task fly_trials {
    restart on console.setup

    await sleep(150ms)
    setup = console.setup
    @grid = await worker.run(() => Grid(setup)) else Grid(setup)
  }

  <p class="introduction">
    "Each square is a fresh flight with the fix from launch, a fault hidden in a spare, and one "
    "trouble at the strike time. Pick one to load it into the console."
  </p>
  <div class="fix-panel">
    <FixAndStrike/>
    <div class="trials">
      <TrialGrid squares={@squares}/>
      <Key/>
      <p class="marks">"▲ Better and ▼ worse than with the usual settings"</p>
    </div>
    <div class="verdict">
      <p class="counts" role="status">
        if @squares is some(squares) { {counts_of(squares)} } else { "Flying the trials…" }
      </p>
      <SafeChange/>
      if @squares is some(squares) { <Worse squares={squares.filter(it => it.is_worse())}/> }
    </div>
  </div>
}

fn counts_of(squares: [Square]) -> Text {
  well = squares.count(it => it.ending == :sound)
  (better, worse) = (squares.count(it => it.is_better()), squares.count(it => it.is_worse()))
  "{well} of {squares.size} end well. {better} better and {worse} worse than with the usual settings."
}

view Worse(squares: [Square]) {
  if squares.is_empty() { return }

  <h3>"Worse with this fix"</h3>
  <ul class="worse">
    for square in squares key square.trial {
      <li>
        <span>
          <b>"{wording.of_trial(square.trial)}: "</b>"{wording.of_outcome(square.ending)}. "
        </span>
        <small>"Usually: {wording.of_outcome(square.usual)}."</small>
      </li>
    }
  </ul>
}

view FixAndStrike() {
  <div class="setup">
    <p class="fix"><b>"The fix: "</b>{wording.of_fix(console.setup.fix)}</p>
    <div class="strike">
      <span><b>"Strike time: "</b>{clock(console.setup.strike)}</span>
      <Slider
        aria-label="Strike time"
        aria-valuetext={clock(console.setup.strike)}
        min="0"
        max={latest_strike}
        value={console.setup.strike}
        on.input={console.drag_strike(value)}
      />
    </div>
  </div>
}
