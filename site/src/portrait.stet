// A picture of the probe as it is at the playhead.
import random
import ./console
import ./equipment { Kind, Side, Unit }
import ./gauges { Gauge }

data Star { x: Int, y: Int, radius: F64 }

const stars = scatter_stars()

fn scatter_stars() -> List<Star> {
  var chance = random.new(7), scattered = List<Star>()
  for _ in 0..130 {
    (x, y) = (chance.below(600) - 300, chance.below(440) - 250)
    scattered.push(Star { x, y, radius: 0.3 + chance.float() * 0.7 })
  }

  scattered
}

live craft = console.frame.craft
live readings = @craft.readings

fn caption() -> Text {
  if @craft.is_shut_down() { return "The battery is flat. Halcyon is silent." }
  if @craft.is_sweeping() { return "Sweeping the sky for stars" }
  if @craft.is_sensor_frozen() { return "Too cold for either sensor to see" }
  if @craft.is_in(:eclipse) { return "In shadow, and living on the battery" }
  if @readings.is_bad(:no_signal) { return "Out of touch with Earth" }
  if @readings.is_bad(:off_target) { return "Drifting off target" }
  "In touch with Earth"
}

pub view Portrait() {
  <figure class="portrait" class.dark-probe={@craft.is_shut_down()}>
    <svg viewBox="-170 -205 340 340" role="img" aria-label="The probe">
      <Paints/>
      <Sky/>
      <g class="craft" style.rotate="{F64(@readings.pointing) / 10.0}deg">
        <Beams/>
        <Wing/>
        <g transform="scale(-1 1)"><Wing/></g>
        <Dish/>
        <Body/>
      </g>
    </svg>
    <figcaption>{caption()}</figcaption>
  </figure>
}

view Paints() {
  <defs>
    <radialGradient id="sunlight">
      <stop offset="0.16" stop-color="#fff8e1"/>
      <stop offset="0.24" stop-color="#ffcf70" stop-opacity="0.6"/>
      <stop offset="1" stop-color="#ff9e3d" stop-opacity="0"/>
    </radialGradient>
    <radialGradient id="warmth">
      <stop offset="0.3" stop-color="#ff7a3d"/>
      <stop offset="1" stop-color="#ff7a3d" stop-opacity="0"/>
    </radialGradient>
    <linearGradient id="starlight" x2="0" y2="1">
      <stop offset="0" stop-color="#c4a7ff" stop-opacity="0.55"/>
      <stop offset="1" stop-color="#c4a7ff" stop-opacity="0"/>
    </linearGradient>
    <linearGradient id="foil" x2="1" y2="1">
      <stop offset="0" stop-color="#f0cd7a"/>
      <stop offset="1" stop-color="#8f6420"/>
    </linearGradient>
  </defs>
}

view Sky() {
  for i, star in stars key i {
    <circle class="star" cx={star.x} cy={star.y} r={star.radius}/>
  }
  <circle
    class="sun"
    class.flaring={@craft.is_in(:noise)}
    cx="-110"
    cy="-160"
    r="62"
    fill="url(#sunlight)"
  />
  <circle class="moon" class.eclipsing={@craft.is_in(:eclipse)} cx="-110" cy="-160" r="17"/>
  <path class="aim" d="M0 -165V-85"/>
  <circle class="earth" cy="-178" r="8"/>
  <path class="land" d="M-5 -183q4 -3 6 0t-2 4t1 5q-5 -2 -5 -9"/>
  <text x="15" y="-174">"Earth"</text>
}

view Beams() {
  live is_on = not @craft.is_shut_down()

  <circle
    class="glow"
    r="78"
    fill="url(#warmth)"
    opacity={(F64(@readings.temperature) / 600.0).clamp(0.0, 1.0)}
  />
  if @is_on and @craft.is_working(:radio) {
    <g class="radio-waves" class.lost={@readings.is_bad(:no_signal)}>
      for wave in 1..=5 {
        <path d="M{-4 - wave * 3} {-76 - wave * 15}q{4 + wave * 3} -7 {8 + wave * 6} 0"/>
      }
    </g>
  }
  if @is_on and @craft.is_working(:sensor) {
    <path class="star-view" d="M-5 48H5L34 118H-34z" fill="url(#starlight)"/>
  }
  if @is_on and @craft.is_sweeping() {
    <path class="puffs" d="M-34 -28l-30 -7v14zM34 32l30 -7v14z"/>
  }
}

view Wing() {
  <path class="strut" d="M32 2H52M42 2L52 -14M42 2L52 18"/>
  for panel in 0..3 {
    <g transform="translate({52 + panel * 33} -20)">
      <rect class="cells" class.shaded={@craft.is_in(:eclipse)} width="31" height="44" rx="1.5"/>
      <path class="cell-lines" d="M10.3 0v44M20.6 0v44M0 11h31M0 22h31M0 33h31"/>
    </g>
  }
}

view Dish() {
  <path class="strut" d="M-26 -58L0 -78L26 -58M0 -40V-32"/>
  <path class="dish" d="M-42 -58Q0 -18 42 -58z"/>
  <circle class="dish" cy="-78" r="3"/>
}

view Body() {
  live charge = F64(@readings.battery) / F64(Gauge.battery.high)
  live frost = (F64(-@readings.temperature) / 350.0).clamp(0.0, 0.8)

  <rect class="lens" x="-8" y="36" width="16" height="12" rx="2"/>
  <rect x="-33" y="-33" width="66" height="71" rx="6" fill="url(#foil)"/>
  <rect class="frost" x="-33" y="-33" width="66" height="71" rx="6" opacity={@frost}/>
  <rect class="bay" x="-27" y="-27" width="54" height="59" rx="3"/>
  for kind in Kind.all {
    y = Int(kind) * 13 - 17
    <text class="tag" x="-22" y={y + 3}>{kind.label[..1]}</text>
    for side in Side.all {
      duty = console.frame.duty_of(Unit { kind, side })
      <rect
        class="lamp {duty.name}"
        x={Int(side) * 17 - 10}
        y={y - 4}
        width="14"
        height="8"
        rx="2"
      />
    }
  }
  <rect class="battery" x="-22" y="20" width="43" height="7" rx="1"/>
  <rect
    class="charge"
    class.low={@readings.is_bad(:low_battery)}
    x="-22"
    y="20"
    width={43.0 * @charge}
    height="7"
    rx="1"
  />
}
