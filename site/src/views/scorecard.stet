// How the shift is going, and the report at its end.
import icons { Icon }
import ../desk
import ../rules/goals
import ../rules/shifts { Shift }

live standings = goals.of(desk.current)

pub view Scorecard() {
  <dl class="panel scorecard" aria-label="Goals">
    for goal in @standings {
      <div class.missed={not goal.is_met}>
        <dt>
          <Icon name={if goal.is_met { icons.circle_check } else { icons.circle_x }}/>{goal.label}
        </dt>
        <dd><strong>{goal.standing}</strong> " " <small>"({goal.aim})"</small></dd>
      </div>
    }
  </dl>
}

// Until she has waited for the lab, not even its color says how she did.
pub view Report() {
  live has_verdict = desk.current.has_waited
  live missed = @standings.filter(goal => not goal.is_met)
  live next = Shift.all.get(Int(desk.current.shift) + 1)

  <section
    class="report"
    class.pending={not @has_verdict}
    class.passed={@has_verdict and @missed.is_empty()}
    role="status"
    tabindex="-1"
  >
    if @has_verdict {
      <div>
        <h2>"Shift over: you met {@standings.size - @missed.size} of {@standings.size} goals"</h2>
        if @missed.is_empty() { <p>"The sludge is alive and well, and so are the fish."</p> }
        for goal in @missed { <p>"{goal.label}: {goal.standing} ({goal.aim})"</p> }
      </div>
    } else {
      <div><h2>"Shift over: {desk.current.still_in_lab()} results are still in the lab"</h2></div>
      <button class="primary" on.click={desk.wait_for_lab()}>"Wait for the lab"</button>
    }
    <button on.click={desk.start(desk.current.shift)}>"Try it again"</button>
    if @next is some(shift) {
      <button class.primary={@has_verdict} on.click={desk.start(shift)}>
        "Next: {shift.title}"
      </button>
    }
  </section>
}
