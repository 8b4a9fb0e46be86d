// Which cloudy spell is being looked into, and which of its causes.
import ./desk
import ./rules/calendar { Hour }
import ./rules/causes
import ./rules/controls { Change }
import ./rules/run { Run }
import ./rules/spells { Spell }
import ./rules/story { Story, explain }

pub live all_spells = spells.to_explain(desk.cloudiness, desk.current.changes)

var chosen_spell: Hour? = none
pub var chosen_story = 0
pub var stories: List<Story> = []

pub live extent = spells.pick(desk.cloudiness, desk.current.changes, @chosen_spell)
pub live spell = @extent?.spell

pub live story = @stories.get(@chosen_story)

// An explanation takes many replays, and once the onset is known to be over only a lab result, or
// going to another tab's run, can change it. As a live value, it would be worked out at every hour.
task look_into_spell {
  restart on desk.current.shift, desk.current.reported(:bulkiness)
  restart on @extent.map(found => basis(desk.current, found.part.onset()))

  // The spell is picked from this very run, so it can't reach past the run's last hour.
  current = desk.current
  picked = spells.pick(current.cloudiness(), current.changes, @chosen_spell)
  @stories = if picked is some(found) { explain(current, found.part) } else { [] }
}

// What a day's causes depend on, within one shift.
fn basis(run: Run, onset: Spell) -> (Spell, Bool, List<Change>) {
  (onset, causes.is_too_soon_to_tell(run, onset), run.changes_before(onset.last))
}

task open_leading_story {
  restart on @stories.map(told => told.headline)

  @chosen_story = 0
}

task follow_latest_spell {
  restart on @all_spells.size

  @chosen_spell = none
}

pub fn choose_spell(first: Hour) { @chosen_spell = first }

pub fn choose_story(position: Int) { @chosen_story = position }
