// The instruments' charts, on one time axis.
import icons { Icon }
import ../desk
import ../inquiry
import ../lab_inquiry
import ../rules/calendar { Hour }
import ../rules/meters { Meter }
import ../rules/plant { Gauges }
import ../rules/run { Run }
import ./binder
import ./lab_strips { LabStrips }
import ./strip { Strip, height_of, percent_along }

live replay = if binder.is_on_lab_failures {
  lab_inquiry.story?.cause.replay
} else {
  inquiry.story?.cause.replay
}

pub view Trends() {
  <section
    class="panel trends"
    aria-label="Trends"
    aria-describedby="trend-keys"
    tabindex="0"
    on.keydown={if event.target_is_self { strip.press(event) }}
    on.blur={strip.show_present()}
  >
    <p id="trend-keys">"← and → move an hour, and Page Up and Page Down a day."</p>
    <Timeline/>
    for meter in Meter.all { <MeterStrip meter={meter}/> }
    <LabStrips/>
  </section>
}

// The dates, and under them the upsets and each change to a control.
view Timeline() {
  live days: Hour = strip.last_hour / 24

  <div class="timeline">
    <p><span>"Events"</span><span>"Changes"</span></p>
    <div class="lanes">
      for day in 0..@days - 1 by (if @days > 14 { 7 } else { 3 }) {
        <span class="date" style.left="{percent_along(day * 24)}%">{calendar.date(day * 24)}</span>
      }
      for i, upset in desk.current.known_upsets() key i {
        tip = "{upset.title()}, {calendar.stamp(upset.start)} to {calendar.stamp(upset.end())}"
        <span
          class="upset"
          class.failure={upset.kind == :blower_failure}
          class.forecast={upset.start > desk.now}
          style.left="{percent_along(upset.start)}%"
          style.width="{percent_along(min(upset.end(), strip.last_hour) - upset.start)}%"
          role="img"
          aria-label={tip}
          data-tip={tip}
          tabindex="0"
        >
          <Icon name={if upset.kind == :blower_failure { icons.fan } else { icons.cloud_rain }}/>
        </span>
      }
      <Changes/>
    </div>
  </div>
}

// There can be hundreds, so Tab stops at just one, and the arrows go on from there.
view Changes() {
  var focused: Size? = none

  live last = desk.current.changes.size - 1
  live tab_stop = min(@focused else @last, @last)

  for i, change in desk.current.changes key i {
    setting = "{change.control.label} to {change.control.show(change.value)}"
    tip = "{setting}, {calendar.stamp(change.hour)}"
    <span
      id="change-{i}"
      class="change {change.control.name}"
      style.left="{percent_along(change.hour)}%"
      role="img"
      aria-label={tip}
      data-tip={tip}
      tabindex={if i == @tab_stop { 0 } else { -1 }}
      on.focus={@focused = i}
      on.blur={@focused = none}
      on.keydown.left.prevent={Window.focus("change-{max(i - 1, 0)}")}
      on.keydown.right.prevent={Window.focus("change-{min(i + 1, @last)}")}
    ></span>
  }
}

view MeterStrip(meter: Meter) {
  live value = meter.reading(gauges_shown(desk.current, strip.inspected))
  live level = meter.level(@value)
  live top = max(meter.top(desk.readings), meter.top(@replay?.readings else []))

  <Strip
    id={meter.name}
    title={meter.label}
    reading={meter.show(@value)}
    note={strip.inspected.map(calendar.stamp) else meters.verdict(meter, @level)}
    is_bad={@level != :good}
    top={@top}
    good={meters.good_range(meter)}
  >
    if inquiry.spell is some(spell) {
      <rect class="spell" x={spell.first - 1} width={spell.last - spell.first + 1} height="100"/>
    }
    if @replay is some(replay) {
      <path class="origin" d="M {replay.origin} 0 V 100"/>
      <path class="replay" d={line(meter, replay.readings, @top)}/>
    }
    <path class="line" d={line(meter, desk.readings, @top)}/>
  </Strip>
}

fn gauges_shown(run: Run, inspected: Hour?) -> Gauges {
  if inspected is some(hour) and hour < run.now() { run.gauges_at(hour) } else { run.gauges() }
}

fn line(meter: Meter, readings: [Gauges], top: F64) -> Text {
  var path = "M"
  for hour, gauges in readings { path.add(" {hour},{height_of(meter.reading(gauges), top)}") }

  path
}
