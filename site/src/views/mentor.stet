// The senior operator's advice, with a button to take each tip.
import ../desk
import ../rules/advice

pub view Mentor() {
  live tips = advice.tips(desk.current)

  <section class="panel mentor" aria-label="Advice" tabindex="-1">
    <h2>"Advice"</h2>
    <ul>
      for tip in @tips {
        <li class={tip.control.name}>
          <span>{tip.reason.words}</span>
          <button class="small" on.click={desk.set(tip.control, tip.to)}>
            {tip.instruction()}
          </button>
        </li>
      }
      if @tips.is_empty() { <li>{advice.outlook(desk.current).words}</li> }
    </ul>
  </section>
}
