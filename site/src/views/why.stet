// Why the discharge was cloudy, and why the lab failed: the causes, and the story of the one that's
// chosen.
import icons { Icon }
import widgets/dialog
import ../desk
import ../inquiry
import ../lab_inquiry
import ../rules/calendar { Hour, stamp }
import ../rules/meters { Meter }
import ../rules/shifts { handover }
import ../rules/spells { Entry }
import ../rules/story { Story }
import ../rules/streaks { Failure }

pub view Why() {
  if inquiry.extent is some(extent) {
    <Inquiry entry={extent.entry} cloudy_hours={extent.cloudy_hours} peak={extent.peak}/>
  } else {
    <p class="muted">
      "The discharge has stayed clear. If it turns cloudy, this will trace the trouble back to what caused it."
    </p>
  }
}

view Inquiry(entry: Entry, cloudy_hours: Int, peak: F64) {
  <div class="summary">
    <select aria-label="Cloudy spell" value={entry.first} on.change={inquiry.choose_spell(value)}>
      for other in inquiry.entries {
        <option value={other.first}>
          {stamp(other.first)}
          if other.day() is :later(_) { " (still cloudy)" }
        </option>
      }
    </select>
    <p id="extent">
      "Cloudy for {cloudy_hours.with_noun("hour")}, peaking at {Meter.cloudiness.show(peak)}."
    </p>
  </div>
  for i, story in inquiry.stories key i {
    <Card
      headline={story.headline}
      timing={lead_time(story.cause.suspect.hour(), entry)}
      is_open={i == inquiry.chosen_story}
      on.open={inquiry.choose_story(i)}
    >
      <Telling story={story}/>
    </Card>
  }
  if inquiry.stories.is_empty() {
    <p class="muted">"No one action explains much of this. It took many together."</p>
  }
}

fn lead_time(hour: Hour, entry: Entry) -> Text {
  if hour < entry.first { "{calendar.span(entry.first - hour)} earlier" } else { "made it worse" }
}

view Telling(story: Story) {
  live origin = story.cause.suspect.hour()

  <ol>
    <li><time>{stamp(@origin)}</time><span>"{story.headline}."</span></li>
    for i, step in story.steps key i {
      <li><time>{stamp(step.hour)}</time><span>{step.words}</span></li>
    }
  </ol>

  <Lesson
    origin={@origin}
    needs_warning={story.cause.needs_warning(desk.current)}
    otherwise={story.otherwise}
    legend="That's the dashed line on the charts."
  />
}

pub view WhyLab() {
  if lab_inquiry.failure is some(failure) {
    <LabInquiry failure={failure}/>
  } else {
    <p class="muted">
      "The lab has reported no failure, so there's nothing to explain. If it does, this will trace the result back to what caused it."
    </p>
  }
}

view LabInquiry(failure: Failure) {
  live (assay, point) = (failure.assay, failure.point)

  <div class="summary">
    <select
      aria-label="Lab failure"
      value={lab_inquiry.position}
      on.change={lab_inquiry.choose_failure(value)}
    >
      for i, other in lab_inquiry.all_failures key i {
        <option value={i}>
          "{other.assay.label}, {stamp(other.point.taken)}"
          if other.is_later { " (still over)" }
        </option>
      }
    </select>
    <p id="finding">
      "{@assay.against_limit(@point.value)}. Reported on {stamp(@assay.due(@point.taken))}."
    </p>
  </div>
  for i, story in lab_inquiry.stories key i {
    origin = story.cause.suspect.hour()
    <Card
      headline={story.headline}
      timing={stamp(origin)}
      is_open={i == lab_inquiry.chosen_story}
      on.open={lab_inquiry.choose_story(i)}
    >
      <Lesson
        origin={origin}
        needs_warning={story.cause.suspect.needs_warning(desk.current)}
        otherwise={story.otherwise}
        legend="That's the dashed line and the hollow dots on the charts."
      />
    </Card>
  }
  if lab_inquiry.stories.is_empty() {
    <p class="muted">"No one action or upset explains much of this result."</p>
  }
}

// A cause, whose children are shown while it's open.
view Card(headline: Str, timing: Str, is_open: Bool, on.open, children: view()) {
  <article class.open={is_open}>
    <button class="plain cause" aria-expanded={is_open} on.click={on.open()}>
      <strong>{headline}</strong>
      <small>{timing}</small>
      <Icon name={if is_open { icons.chevron_down } else { icons.chevron_right }}/>
    </button>
    if is_open { children() }
  </article>
}

// What would have been without a cause, and the way back to try that.
view Lesson(origin: Hour, needs_warning: Bool, otherwise: Str, legend: Str) {
  if needs_warning {
    <p class="alert warning">
      "That was then. The sludge is below its target age now, so don't remove more."
    </p>
  }
  <footer>
    <p id="otherwise">{otherwise} " " <span class="key">{legend}</span></p>
    if max(origin, handover) < desk.now {
      <button class="small" on.click={offer_rewind(max(origin, handover))}>
        <Icon name={icons.rewind}/>
        if origin < handover { "Go back to the handover" } else { "Go back to that hour" }
      </button>
    }
  </footer>
}

action offer_rewind(hour: Hour) {
  skip if running

  desk.pause()
  detail = "Everything since then will be undone, and you can try something else."
  if await dialog.confirm("Go back to {stamp(hour)}?", detail: detail, accept: "Go back") {
    desk.rewind(hour)
  }
}
