// The board's three questions, answered for the whole flight. What's still to come is faded.
import ./console
import ./cycles { Cycle }
import ./findings { Retirement, tally_at }
import ./wording { clock }

live wrongly_abandoned = console.retirements.filter(it => it.was_healthy())
live rightly_abandoned = console.retirements.filter(it => not it.was_healthy())

fn start_of(position: Size) -> Int { console.flight.runs[position].start }

// How many of each finding there have been up to the playhead.
pub view Tallies() {
  live tally = tally_at(console.now, console.flight)
  live cuts = @tally.interruptions
  live cycles = @tally.cycles
  live units = @tally.wasted_units

  <ul class="tallies" aria-label="Findings so far">
    <li class="cuts" class.any={@cuts > 0}>{@cuts.with_noun("interruption", "interruptions")}</li>
    <li class="cycles" class.any={@cycles > 0}>{@cycles.with_noun("cycle", "cycles")}</li>
    <li class="units" class.any={@units > 0}>"{@units} wrongly abandoned"</li>
  </ul>
}

pub view Report() {
  <div class="report">
    <Interruptions/>
    <Cycles/>
    <AbandonedUnits/>
  </div>
}

view Interruptions() {
  <section class="panel cuts">
    <h2>"Who interrupted whom"</h2>
    if console.interruptions.is_empty() { <p>"No recovery interrupts another in this flight."</p> }
    <ul>
      for cut in console.interruptions key cut.victim {
        <Finding at={cut.at}>
          <RunName position={cut.interrupter}/>
          " interrupted "
          <RunName position={cut.victim}/>
        </Finding>
      }
    </ul>
  </section>
}

view Cycles() {
  <section class="panel cycles">
    <h2>"Repeating cycles"</h2>
    if console.cycles.is_empty() { <p>"Nothing goes round in circles in this flight."</p> }
    <ul>
      for i, cycle in console.cycles key i {
        <Finding at={start_of(cycle.confirmed_by())}>
          <span class="tag">"↻ Cycle {i + 1}"</span>
          " "
          <CycleSummary cycle={cycle}/>
        </Finding>
      }
    </ul>
  </section>
}

view CycleSummary(cycle: Cycle) {
  for i, alarm in cycle.pattern key i {
    <b class="alarm-{alarm.name}">{alarm.recovery}</b>
    " → "
  }
  "again"
  <small>
    "{cycle.laps()} full laps. The first recovery starts at {clock(start_of(cycle.members[0]))}, "
    "and the last at {clock(start_of(cycle.last()))}."
  </small>
}

view AbandonedUnits() {
  <section class="panel units">
    <h2>"Healthy units wrongly abandoned"</h2>
    if @wrongly_abandoned.is_empty() { <p>"No healthy unit is marked failed in this flight."</p> }
    <Retirements class="wrongly" list={@wrongly_abandoned}/>
    if not @rightly_abandoned.is_empty() {
      <h3>"Rightly abandoned"</h3>
      <Retirements class="rightly" list={@rightly_abandoned}/>
    }
  </section>
}

view Retirements(list: [Retirement], ...ul) {
  <ul ...>
    for retirement in list key retirement.at {
      <Finding at={retirement.at}>
        <b>{retirement.unit.label()}</b>
        ", by "
        <RunName position={retirement.run}/>
        <small>
          {wording.verdict(retirement.fault)}
          if retirement.restored_at is some(at) { " A reviewer cleared its mark at {clock(at)}." }
        </small>
      </Finding>
    }
  </ul>
}

// A row that takes the playhead to the moment that it's about.
view Finding(at: Int, children: view()) {
  <li class.ahead={at > console.now}>
    <button class="plain" on.click={console.go_to(at)}>
      <time>{clock(at)}</time>
      <span>children()</span>
    </button>
  </li>
}

view RunName(position: Size) {
  live run = console.flight.runs[position]

  <b class="alarm-{@run.request.alarm.name}">{wording.of_run(position, @run)}</b>
}
