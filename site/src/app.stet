// A fault injection console over the automatic protections of an invented probe.
import icons { Icon }
import site
import widgets/shortcuts
import widgets/toasts
import widgets/tooltips
import ./address
import ./cases { Case, briefing_of }
import ./chain { Chain }
import ./console
import ./fix_panel { FixPanel }
import ./help
import ./inspector { Inspector }
import ./monitor_rack { MonitorRack }
import ./portrait { Portrait }
import ./report { Report, Tallies }
import ./script_log { ScriptLog }
import ./timeline { Legend, Timeline }
import ./transport { Transport }
import ./unit_rack { UnitRack }
import ./what_if_map { WhatIfMap }
import ./wording

const config = site.Config { base: "./" }

view Page() {
  var listener = shortcuts.Listener()

  <div
    class="console dark"
    on.keydown={if @listener.press(event, help.commands) is some(id) { help.perform(id) }}
  >
    <Masthead/>
    <main>
      <Briefing/>
      <Bridge/>
      <Report/>
      <section class="panel study">
        <h2>"What would have changed the ending?"</h2>
        <WhatIfMap/>
      </section>
      <section class="panel study">
        <h2>"Does the fix hold?"</h2>
        <FixPanel/>
      </section>
      <div class="records">
        <Chain/>
        <ScriptLog/>
      </div>
    </main>
    if help.is_open { <help.Help/> }
    <tooltips.Tooltips/>
    <toasts.ToastList/>
  </div>
}

view Masthead() {
  <header class="masthead">
    <Icon name={icons.satellite}/>
    <h1>"Halcyon" <small>"Fault protection review"</small></h1>
    <select aria-label="Case" value={console.review.case} on.change={console.open_case(value)}>
      for i, case in Case.all key case {
        <option value={case.name}>"Case {i + 1}: {case.title}"</option>
      }
    </select>
    <div class="tools">
      <button class="ghost" disabled={not console.can_undo} on.click={console.undo_change()}>
        <Icon name={icons.undo_2}/>
        "Undo"
      </button>
      <button class="ghost" disabled={not console.can_redo} on.click={console.redo_change()}>
        <Icon name={icons.redo_2}/>
        "Redo"
      </button>
      <button
        class="ghost"
        disabled={not console.review.is_changed()}
        on.click={console.open_case(console.review.case)}
      >
        <Icon name={icons.rotate_ccw}/>
        "Reset case"
      </button>
      <button class="ghost" on.click={address.copy_link()}>
        <Icon name={icons.link}/>"Copy link"
      </button>
      <button class="ghost" on.click={help.open()}>
        <Icon name={icons.book_open}/>"How it works"
      </button>
    </div>
  </header>
}

view Briefing() {
  <div class="briefing">
    <p>{briefing_of(console.review.case)}</p>
    <div class="outcome {wording.tone_of(console.outcome)}" role="status">
      <small>
        if console.has_ended { "How it ends" } else { "If you change nothing more" }
      </small>
      <strong>{wording.of_outcome(console.outcome)}</strong>
    </div>
  </div>
}

view Bridge() {
  <div class="bridge">
    <section class="panel probe" aria-label="The probe">
      <Portrait/>
      <UnitRack/>
    </section>
    <section class="panel flight" aria-label="The flight">
      <header><Transport/><Tallies/></header>
      <div class="lanes">
        <MonitorRack/>
        <Timeline/>
      </div>
      <Legend/>
      <Inspector/>
    </section>
  </div>
}
