// The fix, and how it fares against every fault.
import ./console
import ./trials { latest_strike }
import ./wording { clock }

pub view FixPanel() {
  <div class="setup">
    <p class="fix"><b>"The fix: "</b>{wording.of_fix(console.setup.fix)}</p>
    <div class="strike">
      <span><b>"Strike time: "</b>{clock(console.setup.strike)}</span>
      <input
        type="range"
        aria-label="Strike time"
        aria-valuetext={clock(console.setup.strike)}
        min="0"
        max={latest_strike}
        value={console.setup.strike}
        on.pointerdown={console.end_drag()}
        on.keydown={console.end_drag()}
        on.input={console.drag_strike(value)}
        on.change={console.end_drag()}
      />
    </div>
  </div>
}
