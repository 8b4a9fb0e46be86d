// The three controls.
import ../desk
import ../rules/controls { Control }

pub view Sliders() {
  <section class="sliders" aria-label="Controls">
    for control in Control.all { <Slider control={control}/> }
  </section>
}

// A finger that has gone this many pixels sideways is dragging, or the page would have scrolled.
const drag_pixels = 24.0

// A browser moves a slider as soon as it's touched, before it knows whether the finger will scroll.
// So that value is only offered, until the finger lifts or drags.
data Touch { x: F64, y: F64, offered: Int? = none }
type Finger = undecided(Touch) | scrolling

view Slider(control: Control) {
  var finger: Finger? = none

  live setting = desk.settings.get(control)

  fn offer(value: Int) {
    match @finger {
      none => desk.set(control, value)
      some(:undecided(touch)) => @finger = :undecided(Touch { ..touch, offered: value })
      some(:scrolling) => {}
    }
  }

  fn accept() {
    some(:undecided(touch)) = @finger else return
    if touch.offered is some(value) { desk.set(control, value) }
    @finger = none
  }

  fn press(event: PointerEvent) {
    touch = Touch { x: event.client_x, y: event.client_y }
    @finger = if event.touch or event.pen { :undecided(touch) } else { none }
  }

  fn follow(event: PointerEvent) {
    some(:undecided(touch)) = @finger else return
    (across, down) = ((event.client_x - touch.x).abs(), (event.client_y - touch.y).abs())
    if across > max(drag_pixels, down) { accept() }
  }

  <div class="slider {control.name}">
    <p><span>{control.label}</span><strong>{control.show(@setting)}</strong></p>
    <input
      type="range"
      aria-label={control.label}
      aria-valuetext={control.show(@setting)}
      min={control.least}
      max={control.most}
      step={control.step}
      disabled={desk.current.is_over()}
      value={@setting}
      on.input={offer(value)}
      on.pointerdown={press(event)}
      on.pointermove={follow(event)}
      on.pointerup={accept()}
      on.pointercancel={if @finger is not none { @finger = :scrolling }}
      // A finger that joins a scroll gets no pointer events, but still moves the slider.
      on.touchstart={@finger = @finger else :scrolling}
      on.touchend={@finger = none}
      on.touchcancel={@finger = none}
    />
    <small>{effect(control)}</small>
  </div>
}

fn effect(control: Control) -> Text {
  match control {
    :air if desk.current.conditions().is_blower_out => "A blower is out, so only half arrives."
    :air => "Supplies oxygen. Acts in an hour."
    :return_flow => "Draws the layer down. Acts in hours."
    :removal => {
      kilograms = desk.current.stock() * desk.current.settings().removal / 100_000
      "Hauls off {kilograms.with_commas()} kg a day. Acts slowly."
    }
  }
}
