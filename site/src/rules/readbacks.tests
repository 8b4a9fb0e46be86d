// Ways to read an explanation back, for the rules' tests.
import ./calendar { Hour, stamp }
import ./run { Run }
import ./spells { Day }
import ./story { Story, explain }
import ./suspects { Suspect }

// The day of each explanation in the run's list.
pub fn days(run: Run) -> List<Day> {
  spells.to_explain(run.cloudiness(), run.changes).map(entry => entry.day())
}

pub fn first_days(run: Run) -> List<Day> { days(run).filter(day => day is :first(_)) }

pub fn later_days(run: Run) -> List<Day> { days(run).filter(day => day is :later(_)) }

// The explanation that begins at that hour, as it stands at the run's own. It can change until its
// day is over, so most tests play on for 24 hours.
pub fn explained(run: Run, first: Hour) -> List<Story> {
  day = days(run).first_where(found => found.hours().first == first)
  explain(run, day else panic("no explanation began on {stamp(first)}"))
}

// The hour at which the run's latest spell began.
pub fn latest_spell(run: Run) -> Hour {
  spells.find(run.cloudiness()).last()?.first else panic("the water stayed clear")
}

pub fn headlines(stories: [Story]) -> List<Text> { stories.map(story => story.headline) }

// The first cause's headline and hour.
pub fn lead(stories: [Story]) -> (Text, Text) {
  (stories[0].headline, stamp(stories[0].cause.suspect.hour()))
}

pub fn in_brief(suspect: Suspect) -> Text {
  match suspect {
    :action(action) => "{action.control.name} {action.actual} on {stamp(action.hour)}"
    :upset(upset) => upset.title()
  }
}

// The causes of the run's latest spell, in a few words each.
pub fn blamed(run: Run) -> List<Text> {
  explained(run, latest_spell(run)).map(story => in_brief(story.cause.suspect))
}
