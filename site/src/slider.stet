// A slider that changes the review. The console takes all that it sends as one drag, which is one
// step to undo and one change of address, until this file says that the drag is over.
import browser
import ./console

// The pointer that last pressed a slider. Another finger may come and go while it's held.
var holder: Int? = none

// A slider reports no change if it's let go where it began, or once the end of the flight has
// disabled it. The window hears every release.
task notice_release {
  window.on_pointerup(event => release(event.pointer_id))
  window.on_pointercancel(event => release(event.pointer_id))
  await sleep(forever)
}

fn release(pointer: Int) {
  if @holder == pointer { console.end_drag() }
}

// A press ends any drag that another finger or the mouse still holds, so it starts a new step.
pub view Slider(...input) {
  <input
    type="range"
    on.pointerdown={
      console.end_drag()
      @holder = event.id
    }
    on.keydown={console.end_drag()}
    on.change={console.end_drag()}
    ...
  />
}
