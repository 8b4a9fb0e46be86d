// Which cloudy spell is being looked into, and which of its causes.
import ./desk
import ./rules/calendar { Hour }
import ./rules/causes
import ./rules/controls { Change }
import ./rules/run { Run }
import ./rules/spells { Day }
import ./rules/story { Story, explain }

pub live entries = spells.to_explain(desk.cloudiness, desk.current.changes)

var chosen_spell: Hour? = none
pub var chosen_story = 0
pub var stories: List<Story> = []

pub live extent = spells.pick(desk.cloudiness, desk.current.changes, @chosen_spell)
pub live spell = @extent?.entry.spell

pub live story = @stories.get(@chosen_story)

// An explanation takes many replays, and once its day is known to be over only a lab result, or
// going to another tab's run, can change it. As a live value, it would be worked out at every hour.
task look_into_spell {
  restart on desk.current.shift, desk.current.reported(:bulkiness)
  restart on @extent.map(found => basis(desk.current, found.entry.day()))

  // The spell is picked from this very run, so it can't reach past the run's last hour.
  current = desk.current
  picked = spells.pick(current.cloudiness(), current.changes, @chosen_spell)
  @stories = if picked is some(found) { explain(current, found.entry.day()) } else { [] }
}

// What a day's causes depend on, within one shift.
fn basis(run: Run, day: Day) -> (Day, Bool, List<Change>) {
  (day, causes.is_too_soon_to_tell(run, day), run.changes_before(day.last()))
}

task open_leading_story {
  restart on @stories.map(told => told.headline)

  @chosen_story = 0
}

task follow_latest_spell {
  restart on @entries.size

  @chosen_spell = none
}

pub fn choose_spell(first: Hour) { @chosen_spell = first }

pub fn choose_story(position: Int) { @chosen_story = position }
