// The frame of one strip chart. Every strip's x is the hour itself, so they all line up, and its y
// runs from 0 at the top to 100 at zero.
import ../desk
import ../rules/calendar { Hour }

// The hour that the pointer is over in any strip, or that the keys have gone to.
var picked: Hour? = none

// The strips show their readings for this hour in place of the present one.
pub live inspected: Hour? = @picked.map(hour => min(hour, desk.now))

pub live last_hour = desk.current.shift.end()

pub fn height_of(value: F64, top: F64) -> F64 { (100.0 - 100.0 * value / top).round_to(1) }

// How far along the time axis an hour is, for things that are placed in HTML.
pub fn percent_along(hour: Int) -> F64 { (100.0 * F64(hour) / F64(@last_hour)).round_to(2) }

fn hover(event: PointerEvent) {
  @picked = (event.x / event.width * F64(@last_hour)).round().to_int_clamped(0, @last_hour)
}

pub fn show_present() { @picked = none }

pub fn press(event: KeyEvent) {
  if event.alt or event.ctrl or event.meta { return }
  hour = min(@picked else desk.now, desk.now)
  @picked = match event.key {
    "ArrowLeft" => max(hour - 1, 0)
    "ArrowRight" => min(hour + 1, desk.now)
    "PageUp" => max(hour - 24, 0)
    "PageDown" => min(hour + 24, desk.now)
    "Home" => 0
    "End" | "Escape" => none
    else => return
  }

  event.prevent_default()
}

// The good range is shaded, and the children are drawn over it.
pub view Strip(
  title: Str,
  reading: Str,
  note: Str,
  is_bad: Bool,
  top: F64,
  good: (F64, F64),
  children: view(),
  ...div,
) {
  live (good_bottom, good_top) = (height_of(good.0, top), height_of(good.1, top))

  <div class="strip" ...>
    <p class.bad={is_bad}>
      <span>{title}</span>
      <strong>{reading}</strong>
      <small>{note}</small>
    </p>
    <div class="plot" on.pointermove={hover(event)} on.pointerleave={show_present()}>
      <svg
        viewBox="0 0 {@last_hour} 100"
        preserveAspectRatio="none"
        role="img"
        aria-label="{title} over time"
      >
        <rect class="good" y={@good_top} width={@last_hour} height={@good_bottom - @good_top}/>
        for monday in 1..=@last_hour / 168 { <path class="week" d="M {monday * 168} 0 V 100"/> }
        <rect class="future" x={desk.now} width={@last_hour - desk.now} height="100"/>
        children()
        <path class="cursor" d="M {@inspected else desk.now} 0 V 100"/>
      </svg>
      if @good_top > 22.0 { <Tick value={top} top={top}/> }
      <Tick value={good.1} top={top}/>
      if good.0 > 0.0 and @good_bottom - @good_top > 15.0 { <Tick value={good.0} top={top}/> }
    </div>
  </div>
}

view Tick(value: F64, top: F64) {
  <span class="tick" aria-hidden="true" style.top="{max(height_of(value, top), 8.0)}%">
    "{value}"
  </span>
}
