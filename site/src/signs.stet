// How a square shows a flight's ending.
import ./findings { Outcome }
import ./wording

pub view Sign(outcome: Outcome, ...i) {
  <i class={wording.tone_of(outcome)} ...>
    if outcome is :wasteful(units) { "{units}" }
  </i>
}

pub view Key() {
  <ul class="key">
    <li><Sign outcome={:shut_down(0)}/>"Shuts down"</li>
    <li><Sign outcome={:unsettled}/>"Not settled by the end"</li>
    <li><Sign outcome={:wasteful(2)}/>"Abandons healthy units"</li>
    <li><Sign outcome={:sound}/>"Ends well"</li>
  </ul>
}
