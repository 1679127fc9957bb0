// The button that looks for a safe change, with its progress and its offer.
import icons { Icon }
import worker
import ./console
import ./search { Search, changes }
import ./wording

var latest: Search? = none
live answer = @latest?.answer_for(console.setup)

// That's up to 12,000 flights, so they're flown off the page's thread unless the worker can't be
// loaded.
action find() {
  skip if running

  @latest = none
  setup = console.setup
  var progress = await worker.run(() => Search(setup)) else Search(setup)
  while not progress.is_done() {
    progress = await worker.run(() => progress.advanced()) else progress.advanced()
    @latest = progress
  }
}

// An answer that's withdrawn stays so, even if Undo brings its fix back.
task withdraw {
  restart on console.setup

  find.stop()
  @latest = none
}

fn apply() {
  some(:offer(offer)) = @answer else return
  console.try_change(offer.change)

  // The Apply button is about to go.
  Window.focus("find-safe-change")
}

pub view SafeChange() {
  live tried = @latest?.tried else 0

  <div class="safe-change">
    <div class="row">
      <button id="find-safe-change" on.click={if find.running { find.stop() } else { find() }}>
        if find.running {
          <Icon name={icons.square}/>
          "Stop"
        } else {
          <Icon name={icons.search}/>
          "Find a safe change"
        }
      </button>
      if find.running {
        <progress aria-label="Settings tried" max={changes.size} value={@tried}></progress>
        <span class="tried">"Tried {@tried} of {changes.size}"</span>
      }
    </div>
    <div class="row">
      <p class="answer" role="status">
        if @answer is some(answer) { {wording.of_answer(answer)} }
      </p>
      if @answer is some(:offer(_)) {
        <button class="primary" on.click={apply()}>"Apply"</button>
      }
    </div>
    <small>
      "Safe means that no trial ends worse than it does now. That covers only these trials, at "
      "this strike time."
    </small>
  </div>
}
