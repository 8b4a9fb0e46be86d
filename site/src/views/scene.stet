// A cutaway of the plant, from the town's sewer on the left to the river on the right.
import ../rules/calendar { Hour }
import ../rules/controls { Settings }
import ../rules/curves { ramp }
import ../rules/plant { Gauges }
import ../rules/settling
import ../rules/targets
import ../rules/upsets { Conditions }
import ./scenery { Landscape, scatter }

// Where the settling tank's floor is, and how tall a meter of it is drawn.
const floor = 280.0
const meter = 32.0

pub view Scene(
  hour: Hour,
  gauges: Gauges,
  settings: Settings,
  conditions: Conditions,
  aerating_kg: Int,
) {
  live is_cloudy = gauges.cloudiness > targets.cloudy_above
  live murk = ramp(gauges.cloudiness, 14.0, 36.0)

  <svg
    class="scene"
    viewBox="0 0 960 360"
    role="img"
    aria-label="A cutaway of the plant. The discharge is {if @is_cloudy { "cloudy" } else { "clear" }}."
  >
    <Landscape hour={hour} rain={conditions.rain}/>
    <River murk={@murk} has_fish={not @is_cloudy}/>
    <Pipe kind="sewage" route="M -10 188 H 172" flow={gauges.inflow}/>
    <Pipe kind="sludge" route="M 430 172 H 512" flow={gauges.inflow + F64(settings.return_flow)}/>
    <Pipe kind="sludge removal" route="M 635 326 H 722" flow={F64(settings.removal) * 10.0}/>
    <Pipe
      kind="sludge return"
      route="M 635 296 V 326 H 205 V 280"
      flow={F64(settings.return_flow)}
    />
    <Pipe
      kind={if @is_cloudy { "sewage" } else { "clean" }}
      route="M 758 160 H 842 Q 858 160 858 176 V 196"
      flow={gauges.inflow}
    />
    <AeratedTank air={gauges.air} kilograms={aerating_kg}/>
    <Blowers is_on={settings.air > 0} is_one_out={conditions.is_blower_out}/>
    <SettlingTank layer={gauges.layer} murk={@murk}/>
    <Rotor x={470} y={326} is_turning={true}/>
    <Truck/>
    <text x="300" y="128">"Aerated tank"</text>
    <text x="635" y="118">"Settling tank"</text>
    <text class="buried" x="88" y="306">"Blowers"</text>
    <text class="buried" x="335" y="312">"Return flow"</text>
    <text class="buried" x="856" y="334">"Removal"</text>
  </svg>
}

// The stream in a pipe is wider the more it carries.
view Pipe(kind: Literal, route: Literal, flow: F64) {
  <g class="pipe {kind}">
    <path class="casing" d={route}/>
    if flow > 0.0 {
      <path class="stream" d={route} stroke-width={min(flow.sqrt() / 3.0, 13.0).round_to(1)}/>
      <path class="ripples" d={route}/>
    }
  </g>
}

view AeratedTank(air: F64, kilograms: Int) {
  <rect class="water" x="170" y="152" width="260" height="128"/>
  <rect
    class="liquor"
    x="170"
    y="152"
    width="260"
    height="128"
    opacity={0.3 + 0.7 * ramp(F64(kilograms), 0.0, 10_000.0)}
  />

  // Each floc stands for 200 kg.
  for i in 0..min(kilograms / 200, 90) {
    <g transform="translate({190.0 + 220.0 * scatter(i, 0)} {170.0 + 88.0 * scatter(i, 1)}) rotate({i * 67})">
      <path
        class="floc"
        d="M -5 0 a 3 3 0 0 1 3 -4 a 3 3 0 0 1 6 1 a 3 3 0 0 1 0 6 a 4 4 0 0 1 -6 1 a 3 3 0 0 1 -3 -4"
      />
    </g>
  }
  for i in 0..(air * 0.6).to_int_clamped(0, 60) {
    <circle
      class="bubble"
      cx={F64(192 + i % 6 * 40) + 16.0 * scatter(i, 0)}
      cy="266"
      r={1.5 + 2.0 * scatter(i, 1)}
      style.animation-delay="{-2.4 * scatter(i, 2)}s"
    />
  }
  <path class="wall" d="M 167 142 V 283 H 433 V 142"/>
}

view Blowers(is_on: Bool, is_one_out: Bool) {
  <path class="airline" d="M 66 272 H 410"/>
  for i in 0..6 {
    <rect class="steel" x={190 + i * 40} y="266" width="20" height="5" rx="2"/>
  }
  <Rotor x={66} y={272} is_turning={is_on}/>
  <g class.failed={is_one_out}>
    <Rotor x={110} y={272} is_turning={is_on and not is_one_out}/>
    if is_one_out { <text class="buried" x="110" y="246">"Failed"</text> }
  </g>
}

view Rotor(x: Int, y: Int, is_turning: Bool) {
  <g transform="translate({x} {y})">
    <circle class="housing" r="16"/>
    <path
      class="blades"
      class.turning={is_turning}
      d="M 0 -10 Q 6 -5 0 0 T 0 10 M -10 0 Q -5 -6 0 0 T 10 0"
    />
  </g>
}

view SettlingTank(layer: F64, murk: F64) {
  live height = (layer * meter).round()

  <rect class="water" x="510" y="152" width="250" height="128"/>
  <rect class="liquor" x="510" y="152" width="250" height="128" opacity={murk * 0.8}/>
  for i in 0..22 {
    <circle
      class="sinking"
      cx={530.0 + 210.0 * scatter(i, 0)}
      cy="176"
      r={1.2 + 1.6 * scatter(i, 1)}
      style.animation-delay="{-9.0 * scatter(i, 2)}s"
    />
  }
  <rect class="settled layer" x="510" y={floor - @height} width="250" height={@height}/>
  <path class="settled" d="M 510 279 H 760 V 283 L 635 300 L 510 283 Z"/>
  <path class="spill-line" d="M 510 {floor - settling.spill_height * meter} H 760"/>
  for meters in 1..=3 {
    <text class="scale" x="754" y={floor - F64(meters) * meter - 3.0}>"{meters} m"</text>
    <path class="tick" d="M 746 {floor - F64(meters) * meter} H 760"/>
  }
  <path class="airline" d="M 507 134 H 650 M 635 134 V 292 M 530 279 L 635 292 L 740 279"/>
  <rect class="steel" x="623" y="126" width="24" height="14" rx="3"/>
  <path class="wall" d="M 507 136 V 284 L 635 302 L 763 284 V 154"/>
}

view River(murk: F64, has_fish: Bool) {
  <path class="water" d="M 812 190 Q 826 272 900 276 H 960 V 190 Z"/>
  <path class="liquor" d="M 812 190 Q 826 272 900 276 H 960 V 190 Z" opacity={murk * 0.85}/>
  if has_fish {
    for i in 0..3 {
      <g transform="translate({880 + i * 47 % 60} {212 + i * 21})">
        <path
          class="fish"
          style.animation-delay="{i * -2}s"
          d="M -12 0 Q -3 -9 8 -1 L 15 -6 V 6 L 8 1 Q -3 9 -12 0 Z"
        />
      </g>
    }
  }
}

view Truck() {
  <g class="truck">
    <rect class="steel" x="718" y="314" width="54" height="24" rx="11"/>
    <path class="cab" d="M 774 317 H 788 L 797 328 V 340 H 774 Z"/>
    for x in [732, 758, 786] { <circle cx={x} cy="342" r="6"/> }
  </g>
}
