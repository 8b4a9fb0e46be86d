// The time at the plant, and the buttons that move it on.
import icons { Icon }
import ../desk { Speed }
import ../rules/calendar

pub view ClockBar() {
  live is_over = desk.current.is_over()
  live hour = desk.current.clock()

  <div class="clock">
    <p class="time">
      <strong id="now">"{calendar.weekday(@hour)} {calendar.stamp(@hour)}"</strong>
      <small id="left">
        if @is_over {
          "Shift over"
        } else {
          "{calendar.span(desk.current.shift.end() - desk.now)} left"
        }
      </small>
    </p>
    <button class="primary play" disabled={@is_over} on.click={desk.toggle_clock()}>
      if desk.is_playing {
        <Icon name={icons.pause}/>
        "Pause"
      } else {
        <Icon name={icons.play}/>
        "Run"
      }
    </button>
    <select aria-label="Speed" value={desk.speed} on.change={desk.set_speed(value)}>
      for speed in Speed.all { <option value={speed.name}>{speed.label}</option> }
    </select>
    <button disabled={@is_over} on.click={desk.advance(1)}>"+1 hour"</button>
    <button disabled={@is_over} on.click={desk.advance(24)}>"+1 day"</button>
  </div>
}
