// The three controls.
import ../desk
import ../rules/controls { Control }

pub view Sliders() {
  <section class="sliders" aria-label="Controls">
    for control in Control.all { <Slider control={control}/> }
  </section>
}

view Slider(control: Control) {
  live setting = desk.settings.get(control)

  <div class="slider {control.name}">
    <p><span>{control.label}</span><strong>{control.show(@setting)}</strong></p>
    <input
      type="range"
      aria-label={control.label}
      aria-valuetext={control.show(@setting)}
      min={control.least}
      max={control.most}
      step={control.step}
      disabled={desk.current.is_over()}
      value={@setting}
      on.input={desk.set(control, value)}
    />
    <small>{effect(control)}</small>
  </div>
}

fn effect(control: Control) -> Text {
  match control {
    :air if desk.current.conditions().is_blower_out => "A blower is out, so only half arrives."
    :air => "Supplies oxygen. Acts in an hour."
    :return_flow => "Draws the layer down. Acts in hours."
    :removal => {
      kilograms = desk.current.stock() * desk.current.settings().removal / 100_000
      "Hauls off {kilograms.with_commas()} kg a day. Acts slowly."
    }
  }
}
