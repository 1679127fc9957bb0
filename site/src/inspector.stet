// Explains the recovery at the playhead: why it started, what it does, and how it ends.
import ./alarms { Step, steps_of }
import ./console
import ./sequencer { Run }
import ./story
import ./wording { clock }

pub view Inspector() {
  <section class="inspector" aria-label="The latest recovery">
    if console.latest is some(position) {
      <RunStory position={position}/>
    } else if console.flight.runs.first() is some(first) {
      <h2>"No recovery has started yet"</h2>
      <p>
        "The first comes at {clock(first.start)}. Press Fly, drag along the timeline, or pick a bar on it to see why it ran."
      </p>
    } else {
      <h2>"No monitor trips in this flight"</h2>
      <p>"Inject a fault, or shorten a waiting time, and the timeline shows what follows."</p>
    }
  </section>
}

view RunStory(position: Size) {
  live run = console.flight.runs[position]
  live reason = story.reason(@run, console.causes[position], console.flight)

  <h2 class="alarm-{@run.request.alarm.name}">
    <span>{wording.of_run(position, @run)}</span>
    <small>
      if console.running == position { "Running" } else { {story.ending(position, console.flight)} }
    </small>
  </h2>
  <p>{@reason}</p>
  <ol class="sequence alarm-{@run.request.alarm.name}" aria-label="Steps">
    for step in steps_of(@run.request.alarm) key step.at { <StepChip step={step} run={@run}/> }
  </ol>
}

view StepChip(step: Step, run: Run) {
  live deed = story.deed_of(step, run, console.flight)

  if @deed is some(deed) {
    <li class.done={run.start + step.at <= console.now}>{story.of_deed(deed)}</li>
  } else {
    <li class="skipped"><del>{story.of_action(step.action)}</del></li>
  }
}
