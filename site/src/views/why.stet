// Why the discharge was cloudy: a spell's causes, and the story of the one that's chosen.
import icons { Icon }
import widgets/dialog
import ../desk
import ../inquiry
import ../rules/calendar { Hour, stamp }
import ../rules/meters { Meter }
import ../rules/shifts { handover }
import ../rules/spells { Spell }
import ../rules/story { Story }

pub view Why() {
  if inquiry.extent is some(extent) {
    <Inquiry spell={extent.part} cloudy_hours={extent.cloudy_hours} peak={extent.peak}/>
  } else {
    <p class="muted">
      "The discharge has stayed clear. If it turns cloudy, this will trace the trouble back to what caused it."
    </p>
  }
}

view Inquiry(spell: Spell, cloudy_hours: Int, peak: F64) {
  <div class="summary">
    <select aria-label="Cloudy spell" value={spell.first} on.change={inquiry.choose_spell(value)}>
      for other in inquiry.all_spells {
        <option value={other.first}>
          {stamp(other.first)}
          if other.is_later { " (still cloudy)" }
        </option>
      }
    </select>
    <p id="extent">
      "Cloudy for {cloudy_hours.with_noun("hour")}, peaking at {Meter.cloudiness.show(peak)}."
    </p>
  </div>
  for i, story in inquiry.stories key i {
    <article class.open={i == inquiry.chosen_story}>
      <button
        class="plain cause"
        aria-expanded={i == inquiry.chosen_story}
        on.click={inquiry.choose_story(i)}
      >
        <strong>{story.headline}</strong>
        <small>{lead_time(story.cause.suspect.hour(), spell)}</small>
        <Icon
          name={if i == inquiry.chosen_story { icons.chevron_down } else { icons.chevron_right }}
        />
      </button>
      if i == inquiry.chosen_story { <Telling story={story}/> }
    </article>
  }
  if inquiry.stories.is_empty() {
    <p class="muted">"No one action explains much of this. It took many together."</p>
  }
}

fn lead_time(hour: Hour, spell: Spell) -> Text {
  if hour < spell.first { "{calendar.span(spell.first - hour)} earlier" } else { "made it worse" }
}

view Telling(story: Story) {
  live origin = story.cause.suspect.hour()

  <ol>
    <li><time>{stamp(@origin)}</time><span>"{story.headline}."</span></li>
    for i, step in story.steps key i {
      <li><time>{stamp(step.hour)}</time><span>{step.words}</span></li>
    }
  </ol>

  if story.cause.needs_warning(desk.current) {
    <p class="alert warning">
      "That was then. The sludge is below its target age now, so don't remove more."
    </p>
  }
  <footer>
    <p id="otherwise">
      {story.otherwise} " " <span class="key">"That's the dashed line on the charts."</span>
    </p>
    if max(@origin, handover) < desk.now {
      <button class="small" on.click={offer_rewind(max(@origin, handover))}>
        <Icon name={icons.rewind}/>
        if @origin < handover { "Go back to the handover" } else { "Go back to that hour" }
      </button>
    }
  </footer>
}

action offer_rewind(hour: Hour) {
  skip if running

  desk.pause()
  detail = "Everything since then will be undone, and you can try something else."
  if await dialog.confirm("Go back to {stamp(hour)}?", detail: detail, accept: "Go back") {
    desk.rewind(hour)
  }
}
