// The recoveries as a family tree, with each one under the one that set it off.
import extra/tree_view
import ./console
import ./story
import ./wording { clock }

fn offspring(parent: Size?) -> List<tree_view.Item> {
  var items = List<tree_view.Item>()
  for position, run in console.flight.runs {
    if console.causes[position] != parent { continue }
    note = if run.request.is_by_hand() { "by hand · " } else { "" }
    items.push(tree_view.Item {
      id: "{position}",
      label: wording.of_run(position, run),
      detail: "{clock(run.start)} · {note}{story.ending(position, console.flight)}",
      children: offspring(position),
      starts_open: true,
    })
  }

  items
}

fn go_to_run(id: Str) {
  position = id.to_int() else panic("a row's id is its run's position")
  console.go_to(console.flight.runs[position].start)
}

pub view Chain() {
  live roots = offspring(none)

  <section class="panel">
    <h2>"What set off what " <small>"Each recovery is under the one that caused it"</small></h2>
    if @roots.is_empty() {
      <p>"No recovery runs in this flight."</p>
    } else {
      // A new script is a new tree, which starts with every branch open.
      <tree_view.Tree
        key={@roots}
        class="chain"
        items={@roots}
        label="What set off what"
        selects_branches={true}
        on.select={go_to_run(value)}
      >
        view text(row) {
          run = console.flight.runs.get(row.id.to_int() else return) else return
          <b class="alarm-{run.request.alarm.name}">{row.label}</b>
          <small>{row.detail}</small>
        }
      </tree_view.Tree>
    }
  </section>
}
