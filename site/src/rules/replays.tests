import ./actions { Action }
import ./calendar { Hour, march, stamp }
import ./causes { Cause }
import ./controls { Control, Settings, settings_at }
import ./hindsight { was_young }
import ./plant { Gauges }
import ./plays { neglectful, play, restless }
import ./readbacks { blamed, days, explained, headlines, lead }
import ./run { Run }
import ./shifts { handover }
import ./suspects { Suspect }
import ./upsets

// The claims are about what a cause says. These tests are about what its replay really does.

fn accused(cause: Cause) -> List<Suspect> {
  if cause.accomplice is some(other) { [cause.suspect, other] } else { [cause.suspect] }
}

fn settings_without(run: Run, actions: [Action], hour: Hour) -> Settings {
  var settings = settings_at(run.changes, hour)
  for action in actions {
    real = settings.get(action.control)
    is_astray = (real - action.instead).sign() == (action.actual - action.instead).sign()
    if action.hour <= hour < action.until and is_astray {
      settings.set(action.control, action.instead)
    }
  }

  settings
}

// No replay may remove more of a young sludge than was really removed at that hour.
fn check_replays(run: Run) {
  for day in days(run) {
    for cause in causes.of(run, day) {
      actions =
        accused(cause).filter_map(suspect => if suspect is :action(action) { action } else { none })
      troubles = run.upsets.filter(upset => not accused(cause).has(:upset(upset)))
      var twin = plant.steady, readings: List<Gauges> = [plant.steady.gauges()]
      for hour in 0..day.last() {
        settings = settings_without(run, actions, hour)
        twin.run_hour(settings, upsets.conditions_at(troubles, hour))
        readings.push(twin.gauges())
        if was_young(run, hour, hour) {
          expect settings.removal <= settings_at(run.changes, hour).removal
        }
      }

      expect cause.replay.readings == readings
    }
  }
}

test "a cause's replay is what a fresh plant does with just that undone" (seed: u16) {
  set_time_limit(120s)
  check_replays(restless(seed))
}

test "a later day's replay is what a fresh plant does with just that cause undone" (seed: u16) {
  set_time_limit(120s)
  (shift, moves) = neglectful(seed)
  check_replays(play(shift, moves, min(shift.end(), march(21, 0))))
}

test "a pair's replay is what a fresh plant does with both of them undone" {
  moves: List<(Hour, Control, Int)> = [
    (176, :air, 49), (185, :air, 2), (208, :removal, 7), (221, :air, 91),
  ]
  check_replays(play(:first_storm, moves, 260))
}

test "a slow raise of removal from below the usual is replayed as a fresh plant does without it" {
  run = play(:month, [(march(15, 8), :removal, 8), (march(15, 12), :removal, 40)], march(21, 0))
  expect blamed(run).has("removal 40 on Mar 15, 08:00")
  check_replays(run)
}

// A move's replay runs until its control is really brought back.

test "a cut that's put right in steps keeps the blame from the advice, and from a storm" {
  (cut, first, read, figures) = each(
    (march(9, 10), march(9, 18), march(9, 23), "11 mg/L instead of 31 mg/L"),
    (march(9, 19), march(10, 4), march(13, 8), "16 mg/L instead of 32 mg/L"),
  )
  moves: List<(Hour, Control, Int)> = [
    (march(9, 2), :return_flow, 600),
    (cut, :air, 10),
    (cut + 1, :air, 20),
    (cut + 7, :air, 60),
  ]
  stories = explained(play(:first_storm, moves, read), first)
  expect lead(stories) == ("You lowered the air from 60 to 10%", stamp(cut))
  expect stories[0].otherwise.contains("averages {figures}")
}

test "a cut that's put right in three steps keeps the blame" {
  moves: List<(Hour, Control, Int)> = [
    (handover, :air, 10),
    (march(8, 9), :air, 20),
    (march(8, 15), :air, 25),
    (march(8, 20), :air, 60),
  ]
  stories = explained(play(:first_storm, moves, march(9, 8)), march(8, 17))
  expect headlines(stories).first() == "You lowered the air from 60 to 10%"
  expect stories[0].otherwise.contains("averages 8 mg/L instead of 34 mg/L")
}
