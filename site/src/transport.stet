// The clock, and the buttons that move it.
import icons { Icon }
import ./console { Speed }
import ./wording

pub view Transport() {
  <div class="transport">
    <button class="primary fly" on.click={console.fly_or_pause()}>
      if console.is_flying {
        <Icon name={icons.pause}/>
        "Pause"
      } else {
        <Icon name={icons.play}/>
        if console.has_ended { "Fly again" } else { "Fly" }
      }
    </button>
    <div class="steps">
      <Jump label="Back to launch" icon={icons.skip_back} to={0}/>
      <Jump label="Back a second" icon={icons.chevron_left} to={console.now - 1}/>
      <Jump label="Forward a second" icon={icons.chevron_right} to={console.now + 1}/>
      <Jump label="Skip to the end" icon={icons.skip_forward} to={console.flight.last_second()}/>
    </div>
    <p class="clock" role="timer"><small>"T+"</small>{wording.clock(console.now)}</p>
    <div class="segmented" role="group" aria-label="Speed">
      for speed in Speed.all {
        <button
          class="small"
          aria-pressed={speed == console.speed}
          on.click={console.set_speed(speed)}
        >
          "{speed.seconds_a_second}×"
        </button>
      }
    </div>
  </div>
}

view Jump(label: Str, icon: icons.Drawing, to: Int) {
  <button class="ghost icon" aria-label={label} data-tip={label} on.click={console.go_to(to)}>
    <Icon name={icon}/>
  </button>
}
