// Which lab failure is being looked into, and which of its causes.
import ./desk
import ./rules/controls { Change }
import ./rules/lab { Assay, Point }
import ./rules/run { Run }
import ./rules/story { LabStory, explain_failure }
import ./rules/streaks { Failure }
import ./views/binder

pub live all_failures = streaks.to_explain(desk.current)

var chosen_failure: Int? = none
pub var chosen_story = 0
pub var stories: List<LabStory> = []

pub live position = @chosen_failure else @all_failures.size - 1
pub live failure = @all_failures.get(@position)
pub live story = @stories.get(@chosen_story)

// An explanation takes many replays, so there are no stories while their tab is closed.
task look_into_failure {
  restart on binder.is_on_lab_failures, desk.current.shift
  restart on @failure.map(found => basis(desk.current, found))
  restart on @failure.map(found => desk.current.sampled().filter(hour => hour <= found.point.taken))

  // The failure is picked from this very run, so it's one that has been reported.
  current = desk.current
  picked = streaks.to_explain(current).get(@position)
  @stories = match picked {
    some(found) if binder.is_on_lab_failures => explain_failure(current, found)
    else => []
  }
}

// What a failure's causes depend on, within one shift.
fn basis(run: Run, failure: Failure) -> (Failure, List<Change>) {
  (failure, run.changes_before(failure.point.taken))
}

task open_leading_story {
  restart on desk.current.shift, @failure.map(found => basis(desk.current, found))

  @chosen_story = 0
}

task follow_latest_failure {
  restart on @all_failures

  @chosen_failure = none
}

// What a test would have found without the open cause, if it's the test that's being explained.
pub fn replayed(assay: Assay) -> List<Point> {
  if @story is some(story) and @failure?.assay == assay { story.cause.results } else { [] }
}

pub fn choose_failure(position: Int) { @chosen_failure = position }

pub fn choose_story(position: Int) { @chosen_story = position }
