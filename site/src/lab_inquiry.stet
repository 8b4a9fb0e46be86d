// Which lab failure is being looked into, and which of its causes.
import ./desk
import ./rules/lab { Assay, Point }
import ./rules/story { LabStory, explain_failure }
import ./rules/streaks
import ./views/binder

pub live all_failures = streaks.to_explain(desk.current)

var chosen_failure: Int? = none
pub var chosen_story = 0
pub var stories: List<LabStory> = []

pub live position = @chosen_failure else @all_failures.size - 1
pub live failure = @all_failures.get(@position)
pub live story = @stories.get(@chosen_story)

live taken = @failure?.point.taken else 0
live shift = desk.current.shift
live moves = desk.current.changes.filter(change => change.hour < @taken)
live samples = desk.current.sampled().filter(hour => hour <= @taken)

// An explanation takes many replays, so there are no stories while their tab is closed.
task look_into_failure {
  restart on binder.is_on_lab_failures, @failure, @shift, @moves, @samples

  // The failure is picked from this very run, so it's one that has been reported.
  current = desk.current
  picked = streaks.to_explain(current).get(@position)
  @stories = match picked {
    some(found) if binder.is_on_lab_failures => explain_failure(current, found)
    else => []
  }
}

task open_leading_story {
  restart on @failure, @shift, @moves

  @chosen_story = 0
}

task follow_latest_failure {
  restart on @all_failures

  @chosen_failure = none
}

// What a test would have found without the open cause, if it's the test that's being explained.
pub fn replayed(assay: Assay) -> List<Point> {
  if @story is some(story) and @failure?.assay == assay { story.cause.results } else { [] }
}

pub fn choose_failure(position: Int) { @chosen_failure = position }

pub fn choose_story(position: Int) { @chosen_story = position }
