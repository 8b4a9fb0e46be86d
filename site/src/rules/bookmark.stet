// What's saved of a run. The plant has no randomness, so it's enough to keep what she did, and play
// that again. No lab result is stored, and no saved text can make a plant that breaks the rules.
import json { Json }
import ./calendar { Hour }
import ./controls { Change }
import ./lab
import ./run { Run }
import ./shifts { Shift, handover }
import ./solids

pub data Bookmark {
  shift: Shift = :first_storm,
  now: Hour = handover,
  changes: List<Change> = [],
  extra_samples: List<Hour> = [],
  has_waited: Bool = false,
}

pub Bookmark is Json

pub fn of(run: Run) -> Bookmark {
  claim never panics

  Bookmark {
    shift: run.shift,
    now: run.now(),
    changes: run.changes.filter(change => change.hour >= handover),
    extra_samples: run.sampled().filter(hour => not lab.is_routine(hour)),
    has_waited: run.has_waited,
  }
}

// What the clock reads when it resumes.
pub fn Bookmark.hour(self) -> Hour {
  if @has_waited and @now >= @shift.end() { return @shift.end() + lab.longest_wait }
  @now.clamp(handover, @shift.end())
}

pub fn Bookmark.resume(self) -> Run {
  // That's so whatever was saved, even settings that no slider could give.
  claim never panics except [solids.account_is_full]

  var run = Run(@shift)
  for hour in handover..=min(@now, @shift.end()) {
    run.advance_to(hour)
    if @extra_samples.has(hour) { run.take_sample() }
    for change in @changes {
      if change.hour == hour { run.set(change.control, change.value) }
    }
  }

  if @has_waited { run.wait_for_lab() }
  run
}
