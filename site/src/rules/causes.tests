import random
import ./calendar { Hour, march }
import ./controls { Change, Control, Settings, settings_at }
import ./hindsight { excess, is_clear, is_excused }
import ./periods { Period }
import ./plant
import ./plays { drawn, play, restless, setting_before, slowed_before_a_storm }
import ./readbacks { blamed, days, explained, first_days, headlines, lead }
import ./run { Run }
import ./shifts { Shift, handover }
import ./upsets

// A suspect is named for its share of the day.

test "the removal of six days ago is blamed, and not the latest change" {
  run = play(:stripped, [(march(8, 8), :removal, 5), (march(8, 8), :air, 55)], march(10, 0))
  expect blamed(run) == ["removal 35 on Mar 2, 09:00"]
}

test "of a harmless cut and a deep one, the deep one is blamed" {
  run = play(:first_storm, [(march(8, 8), :air, 55), (march(8, 20), :air, 10)], march(9, 20))
  expect blamed(run) == ["air 10 on Mar 8, 20:00"]
}

test "two slips that worked together are both named" {
  expect blamed(play(:month, [], march(10, 0))).sorted()
    == ["air 45 on Mar 6, 15:00", "removal 6 on Mar 3, 09:00"]
}

test "a washout is put down to its storm, even in a plant that was already cloudy" {
  expect blamed(play(:month, [], march(25, 0))).has("Storm")
}

test "an explanation doesn't change with what happens afterward" {
  day = first_days(Run(:first_storm))[0]
  later = play(:first_storm, [(march(8, 8), :air, 0)], march(12, 0))
  expect of(later, day) == of(Run(:first_storm), day)
}

test "however a shift is played, each spell has a cause that came before it" (seed: u8) {
  set_time_limit(120s)
  var dice = random.new(seed), run = Run(:first_storm)
  while not run.is_over() {
    control = Control.all[dice.below(3)]
    run.set(control, dice.below(control.most + 1))
    run.advance_to(run.now() + dice.below(40))
  }

  for day in days(run) {
    causes = of(run, day)
    expect not causes.is_empty() and causes.all(cause => cause.suspect.hour() < day.last())
  }
}

// If no one suspect is named, pairs are tried.

test "two things that were each enough are named together" {
  run = play(
    :first_storm,
    [(176, :air, 49), (185, :air, 2), (208, :removal, 7), (221, :air, 91)],
    260,
  )
  expect blamed(run) == ["air 2 on Mar 8, 17:00", "Storm"]
  expect of(run, first_days(run)[2]).all(cause => cause.accomplice is not none)
}

// A move that's easily masked, or any of hers on a later day, is also undone alone.

// Checks each explained day that would have been clear without this change of hers.
fn expect_named_if_it_clears(run: Run, change: Change) {
  others = run.changes
    .filter(other => other.hour >= handover and other != change)
    .map(other => (other.hour, other.control, other.value))
  otherwise = play(run.shift, others, run.now())
  for day in days(run) {
    if not is_clear(otherwise, day.hours()) or is_excused(run, change, day) { continue }

    // Nor did more air or return flow cloud the water, if it held off worse.
    last = day.last()
    is_boost = change.control != :removal and change.value > setting_before(run, change)
    if is_boost and excess(otherwise.trace()[..=last]) >= excess(run.trace()[..=last]) { continue }

    named = of(run, day).map(cause => cause.suspect)
    position = named.find_where(suspect => {
      suspect is :action(action)
        and action.slip is :moved(drag)
        and drag.from == setting_before(run, change)
        and (action.control, action.hour, action.actual)
          == (change.control, change.hour, change.value)
    })

    expect position is some(place) and named[..place].all(suspect => {
      suspect is :action(action) and (action.control != change.control or action.hour > change.hour)
    })
  }
}

test "easing off during an upset is named first whenever it made the difference" (seed: u16) {
  set_time_limit(120s)
  (shift, moves) = drawn(seed)
  run = play(shift, moves, shift.end())
  for change in run.changes {
    conditions = upsets.conditions_at(run.upsets, change.hour)
    is_needed = match change.control {
      :air => conditions.is_blower_out
      :return_flow => conditions.rain > 0.0
      :removal => false
    }

    if is_needed and change.value < setting_before(run, change) {
      expect_named_if_it_clears(run, change)
    }
  }
}

test "a repeated move away from the usual is named first whenever it made the difference" (
  seed: u16,
) {
  set_time_limit(120s)
  (shift, moves) = drawn(seed)
  run = play(shift, moves, shift.end())
  for i, change in run.changes {
    heading = (change.value - setting_before(run, change)).sign()
    is_away = (change.value - Settings {}.get(change.control)).sign() == heading
    is_repeat = run.changes[..i].any(earlier => {
      earlier.control == change.control
        and (earlier.value - setting_before(run, earlier)).sign() == heading
    })

    // More air for a failed blower is right, and is only blamed from the repair.
    is_right = change.control == :air
      and heading > 0
      and upsets.conditions_at(run.upsets, change.hour).is_blower_out
    if is_away and is_repeat and not is_right { expect_named_if_it_clears(run, change) }
  }
}

test "easing off past the usual setting is replayed where she had it" {
  run = play(
    :first_storm,
    [(march(9, 2), :return_flow, 600), (march(10, 8), :return_flow, 200)],
    march(11, 11),
  )
  stories = explained(run, march(10, 11))
  expect headlines(stories)
    == ["You lowered the return flow from 600 to 200 m³/h", "A storm arrived"]
  expect stories[0].otherwise.starts_with("Replayed with the return flow at 600 m³/h,")
}

test "a swing past the usual setting is named on a later day, if only undoing it alone clears it" {
  moves: List<(Hour, Control, Int)> = [
    (178, :air, 13), (258, :return_flow, 197), (332, :removal, 3), (345, :removal, 31),
  ]
  run = play(:month, moves, 840)
  expect of(run, :later(Period { first: 817, last: 840 })).any(cause => {
    cause.suspect is :action(move) and (move.hour, move.instead) == (345, 3)
  })
}

// A move of hers that clears a spell's opening hours is named, and leads.

test "the cut that clouded the water still leads once a storm has followed it" {
  moves: List<(Hour, Control, Int)> = [
    (march(9, 13), :air, 100), (march(13, 1), :air, 60), (march(17, 10), :air, 0),
  ]
  stories = explained(play(:blower, moves, march(18, 19)), march(17, 19))
  expect headlines(stories) == ["You lowered the air from 60 to 0%", "A storm arrived"]
  expect stories[0].otherwise
    == "Replayed with the air at 60%, this spell doesn't begin until Mar 18, 04:00."
}

test "a slowed pump that clouded the water leads, ahead of leaving it slow for the storm" {
  stories = explained(slowed_before_a_storm(), march(13, 13))
  expect lead(stories) == ("You lowered the return flow from 275 to 100 m³/h", "Mar 12, 18:00")
  expect stories[0].otherwise
    == "Replayed with the return flow at 275 m³/h, this spell doesn't begin until Mar 13, 22:00."
}

// A shift with one mistake in the day or two before a storm. Gives the moves without it as well.
fn slip_before_a_storm(seed: u16) -> (Run, Run, Hour) {
  var dice = random.new(seed)
  (shift, storm) = [(Shift.first_storm, march(10, 2)), (Shift.month, march(13, 16))][dice.below(2)]
  (control, value) = [
    (Control.air, 5 * dice.below(8)),
    (Control.air, 85 + 5 * dice.below(4)),
    (Control.return_flow, 50 + 25 * dice.below(6)),
  ][dice.below(3)]
  hour = storm - dice.below(40)
  mended: List<(Hour, Control, Int)> = [(handover, :air, 60), (handover, :removal, 12)]
  (
    play(shift, mended + [(hour, control, value)], storm + 48),
    play(shift, mended, storm + 48),
    hour,
  )
}

test "a move that brought a spell on leads, whatever came later that day" (seed: u16) {
  set_time_limit(120s)
  (run, otherwise, hour) = slip_before_a_storm(seed)
  clear = plant.steady.gauges().cloudiness
  for day in first_days(run).filter(found => found.hours().first > hour) {
    opening = Period { ..day.hours(), last: min(day.last(), day.hours().first + 5) }
    real = opening.average(run.cloudiness())
    gain = real - opening.average(otherwise.cloudiness())
    if not is_clear(otherwise, opening) or gain < 0.6 * (real - clear) { continue }

    last = day.last()
    is_boost = settings_at(run.changes, hour).air > 60
    if is_boost and excess(otherwise.trace()[..=last]) >= excess(run.trace()[..=last]) { continue }

    expect of(run, day).first()?.suspect is some(:action(move))
      and move.slip is :moved(_)
      and move.hour == hour
  }
}

// More air or return flow isn't named if the sludge would only have spilled sooner.

test "raising the return flow for a storm isn't blamed, when it held off a far worse spill" {
  moves = [(march(9, 8), Control.return_flow, 600), (march(10, 10), Control.return_flow, 375)]
  expect headlines(explained(play(:first_storm, moves, march(11, 16)), march(10, 16)))
    == ["You lowered the return flow from 600 to 375 m³/h", "A storm arrived"]
}

test "more air or return flow is blamed only if the river was the worse for it" (seed: u16) {
  set_time_limit(120s)
  (shift, moves) = drawn(seed)
  for run in [play(shift, moves, shift.end()), restless(seed)] {
    for day in days(run) {
      for cause in of(run, day) {
        :action(action) = cause.suspect else continue
        if action.control == :removal or action.actual < action.instead { continue }
        expect excess(cause.replay.readings) < excess(run.trace()[..=day.last()])
      }
    }
  }
}
