// What's behind the plant: the sky, the weather, the town and the ground.
import math { pi }
import ../rules/calendar { Hour }
import ../rules/curves { ramp }

// A number from 0 to 1 for each of an item's three axes. Items are spread evenly but not in a grid,
// and each keeps its place however many there are.
pub fn scatter(item: Int, axis: Int) -> F64 {
  require 0 <= axis < 3

  (0.5 + F64(item) * [0.7548777, 0.5698403, 0.618034][axis]).floor_mod(1.0)
}

pub view Landscape(hour: Hour, rain: F64) {
  // The sun rises at 06:00 and sets at 19:00.
  live day_gone = F64(hour % 24 - 6) / 13.0
  live sun_height = (pi * @day_gone).sin()
  live darkness = ramp(@sun_height, 0.3, -0.3)
  live gloom = ramp(rain, 0.0, 500.0)

  <defs>
    <linearGradient id="sky" x2="0" y2="1">
      <stop offset="0" stop-color="#8fcbe6"/>
      <stop offset="1" stop-color="#eef5e4"/>
    </linearGradient>
  </defs>
  <rect fill="url(#sky)" width="960" height="200"/>
  <circle class="sun" cx={100.0 + 760.0 * @day_gone} cy={135.0 - 105.0 * @sun_height} r="18"/>
  <path class="far-hills" d="M 0 112 Q 130 62 290 108 T 600 96 T 960 104 V 200 H 0 Z"/>
  <path class="hills" d="M 0 140 Q 220 112 440 134 T 960 128 V 200 H 0 Z"/>
  <Town/>
  <rect class="night" width="960" height="200" opacity={0.55 * @darkness}/>
  <rect class="gloom" width="960" height="200" opacity={0.6 * @gloom}/>
  if rain > 0.0 { <Rain strength={@gloom}/> }
  for i in 0..(if rain > 0.0 { 11 } else { 3 }) {
    <path
      class="cloud"
      class.heavy={rain > 0.0}
      transform="translate({900.0 * scatter(i, 0)} {34.0 + 24.0 * scatter(i, 1)})"
      d="M 0 0 a 12 12 0 0 1 10 -18 a 20 20 0 0 1 38 -4 a 14 14 0 0 1 22 6 a 8 8 0 0 1 4 16 Z"
    />
  }
  <path class="earth" d="M 0 164 H 790 Q 806 166 812 190 Q 826 272 900 276 H 960 V 360 H 0 Z"/>
  <path class="turf" d="M 0 164 H 790 Q 804 166 809 182"/>
}

view Town() {
  for i in 0..4 {
    <g transform="translate({12 + i * 34} {126 + i * 7 % 12})">
      <rect class="house" width="28" height="40"/>
      <path class="roof" d="M -3 0 L 14 -14 L 31 0 Z"/>
      <path class="windows" d="M 5 7 h 6 v 8 h -6 Z M 17 7 h 6 v 8 h -6 Z"/>
    </g>
  }
}

view Rain(strength: F64) {
  <g class="rain" opacity={0.3 + 0.7 * strength}>
    for i in 0..70 {
      <path d="M {980.0 * scatter(i, 0)} 40 l -4 14" style.animation-delay="{-scatter(i, 1)}s"/>
    }
  </g>
}
