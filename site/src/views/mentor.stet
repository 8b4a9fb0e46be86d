// The senior operator's advice, with a button to take each tip.
import ../desk
import ../rules/advice
import ../rules/meters { Meter }

pub view Mentor() {
  live tips = advice.tips(desk.current)

  <section class="panel mentor" aria-label="Advice" tabindex="-1">
    <h2>"Advice"</h2>
    <ul>
      for tip in @tips {
        <li class={tip.control.name}>
          <span>{tip.reason.words}</span>
          <button class="small" on.click={desk.set(tip.control, tip.to)}>
            {tip.instruction()}
          </button>
        </li>
      }
      if @tips.is_empty() { <li>{reassurance()}</li> }
    </ul>
  </section>
}

fn reassurance() -> Text {
  if Meter.age.level(desk.gauges.age) == :low {
    "The sludge is still too young, and only time will age it. Keep removal low, and wait."
  } else if Meter.all.any(meter => meter.level(meter.reading(desk.gauges)) != :good) {
    "Hold these settings, and watch how the gauges answer."
  } else {
    "Nothing needs changing just now. Let the clock run."
  }
}
