import random
import ./calendar { Hour, march, stamp }
import ./controls { Change, Control, Settings, settings_at }
import ./plant { Gauges }
import ./plays { drawn, neglectful, play, restless, setting_before }
import ./readbacks { blamed, days, first_days, later_days }
import ./shifts { Shift, handover }

test "a slowed pump is blamed ahead of the storm that found it out" {
  expect blamed(Run(:first_storm)) == ["return_flow 175 on Mar 3, 09:00", "Storm"]
}

test "doing nothing is blamed, and a slip that was mended isn't" {
  expect blamed(play(:first_storm, [], march(12, 0)))
    == ["return_flow 275 on Mar 10, 02:00", "Storm"]
  expect blamed(play(:blower, [], march(11, 0))) == ["air 60 on Mar 9, 13:00", "Blower failure"]
}

test "the removal of six days ago is blamed, and not the latest change" {
  run = play(:stripped, [(march(8, 8), :removal, 5), (march(8, 8), :air, 55)], march(10, 0))
  expect blamed(run) == ["removal 35 on Mar 2, 09:00"]
}

test "of a harmless cut and a deep one, the deep one is blamed" {
  run = play(:first_storm, [(march(8, 8), :air, 55), (march(8, 20), :air, 10)], march(9, 20))
  expect blamed(run) == ["air 10 on Mar 8, 20:00"]
}

test "air that was rightly turned up is blamed only from the repair" {
  run = play(:blower, [(march(9, 13), :air, 100)], march(15, 0))
  expect blamed(run) == ["air 100 on Mar 13, 01:00"]
}

test "two slips that worked together are both named" {
  expect blamed(play(:month, [], march(10, 0))).sorted()
    == ["air 45 on Mar 6, 15:00", "removal 6 on Mar 3, 09:00"]
}

test "sparing a young sludge is blamed only from when it reached its target" {
  run = play(
    :stripped,
    [(march(8, 8), :removal, 0), (march(23, 6), :return_flow, 900)],
    march(26, 0),
  )
  of_age = (run.trace().find_last_where(gauges => gauges.age < 5.0) else 0) + 1
  expect of_age > march(14, 0) and blamed(run) == ["removal 0 on {stamp(of_age)}", "Storm"]
}

test "a washout is put down to its storm, even in a plant that was already cloudy" {
  expect blamed(play(:month, [], march(25, 0))).has("Storm")
}

test "two things that were each enough are named together" {
  run = play(
    :first_storm,
    [(176, :air, 49), (185, :air, 2), (208, :removal, 7), (221, :air, 91)],
    260,
  )
  expect blamed(run) == ["air 2 on Mar 8, 17:00", "Storm"]
  expect of(run, first_days(run)[2]).all(cause => cause.accomplice is not none)
}

test "many small hauls are blamed as one habit" {
  var run = play(:blower, [(march(8, 8), :return_flow, 400)], march(8, 8))
  while run.gauges().cloudiness <= 30.0 and not run.is_over() {
    run.set(:air, if run.conditions().is_blower_out { 100 } else { 60 })
    run.set(:removal, if run.now() % 8 == 7 { 12 } else { 40 })
    run.advance_to(run.now() + 1)
  }

  expect blamed(run) == ["removal 40 on Mar 8, 08:00"]
}

test "an explanation doesn't change with what happens afterward" {
  day = first_days(Run(:first_storm))[0]
  later = play(:first_storm, [(march(8, 8), :air, 0)], march(12, 0))
  expect of(later, day) == of(Run(:first_storm), day)
}

test "however a shift is played, each spell has a cause that came before it" (seed: u8) {
  set_time_limit(120s)
  var dice = random.new(seed), run = Run(:first_storm)
  while not run.is_over() {
    control = Control.all[dice.below(3)]
    run.set(control, dice.below(control.most + 1))
    run.advance_to(run.now() + dice.below(40))
  }

  for day in days(run) {
    causes = of(run, day)
    expect not causes.is_empty() and causes.all(cause => cause.suspect.hour() < day.last())
  }
}

// These tests find out what would have been by playing the shift afresh, and not by its replays.
fn is_clear(run: Run, hours: Period) -> Bool {
  every hour in hours.first..=hours.last { run.gauges_at(hour).cloudiness <= 30.0 }
}

test "she's never blamed for leaving a setting that would have seen the upset through" (seed: u16) {
  set_time_limit(120s)
  (shift, moves) = drawn(seed)
  run = play(shift, moves, shift.end())
  for day in days(run) {
    for cause in of(run, day) {
      :action(action) = cause.suspect else continue
      if action.slip is not (:storm_came | :blower_failed) or action.hour < handover { continue }
      upset = run.upsets.first_where(found => found.start == action.hour) else panic("no upset")
      held = moves.filter(
        move => move.1 != action.control or not (upset.start < move.0 < upset.end())
      ) + [(upset.end(), action.control, settings_at(run.changes, upset.end()).get(action.control))]
      otherwise = play(shift, held.sorted_by(move => move.0), day.last())
      expect not is_clear(otherwise, day.hours())
    }
  }
}

// How far over the limit the discharge was, added up over all the hours.
fn excess(readings: [Gauges]) -> F64 { readings.sum(gauges => max(gauges.cloudiness - 30.0, 0.0)) }

// Checks each spell whose first day would have been clear without this change of hers.
fn expect_named_if_decisive(run: Run, change: Change) {
  others = run.changes
    .filter(other => other.hour >= handover and other != change)
    .map(other => (other.hour, other.control, other.value))
  otherwise = play(run.shift, others, run.now())
  for day in days(run) {
    if not is_clear(otherwise, day.hours()) or is_excused(run, change, day) { continue }

    // Nor did more air or return flow cloud the water, if it held off worse.
    last = day.last()
    is_boost = change.control != :removal and change.value > setting_before(run, change)
    if is_boost and excess(otherwise.trace()[..=last]) >= excess(run.trace()[..=last]) { continue }

    named = of(run, day).map(cause => cause.suspect)
    position = named.find_where(suspect => {
      suspect is :action(action)
        and action.slip is :moved(drag)
        and drag.from == setting_before(run, change)
        and (action.control, action.hour, action.actual)
          == (change.control, change.hour, change.value)
    })

    expect position is some(place) and named[..place].all(suspect => {
      suspect is :action(action) and (action.control != change.control or action.hour > change.hour)
    })
  }
}

// She's never told to have removed more of a young sludge, or to have left the pump running for a
// storm that hadn't been forecast.
fn is_excused(run: Run, change: Change, day: Day) -> Bool {
  before = setting_before(run, change)
  match change.control {
    :air => false
    :removal => before > change.value and was_young(run, change.hour, day.last())
    :return_flow => before > 275
      and run.upsets.any(
        upset => upset.kind is :storm(_) and change.hour + 24 < upset.start < day.last()
      )
  }
}

fn was_young(run: Run, from: Hour, to: Hour) -> Bool {
  any hour in from..=to { run.gauges_at(hour).age < 5.0 }
}

test "easing off during an upset is named first whenever it made the difference" (seed: u16) {
  set_time_limit(120s)
  (shift, moves) = drawn(seed)
  run = play(shift, moves, shift.end())
  for change in run.changes {
    conditions = upsets.conditions_at(run.upsets, change.hour)
    is_needed = match change.control {
      :air => conditions.is_blower_out
      :return_flow => conditions.rain > 0.0
      :removal => false
    }

    if is_needed and change.value < setting_before(run, change) {
      expect_named_if_decisive(run, change)
    }
  }
}

test "a repeated move away from the usual is named first whenever it made the difference" (
  seed: u16,
) {
  set_time_limit(120s)
  (shift, moves) = drawn(seed)
  run = play(shift, moves, shift.end())
  for i, change in run.changes {
    heading = (change.value - setting_before(run, change)).sign()
    is_away = (change.value - Settings {}.get(change.control)).sign() == heading
    is_repeat = run.changes[..i].any(earlier => {
      earlier.control == change.control
        and (earlier.value - setting_before(run, earlier)).sign() == heading
    })

    // More air for a failed blower is right, and is only blamed from the repair.
    is_right = change.control == :air
      and heading > 0
      and upsets.conditions_at(run.upsets, change.hour).is_blower_out
    if is_away and is_repeat and not is_right { expect_named_if_decisive(run, change) }
  }
}

test "no cause's replay removes more of a sludge that was too young" (seed: u16) {
  set_time_limit(120s)
  (shift, moves) = drawn(seed)
  run = play(shift, moves, shift.end())
  for day in days(run) {
    for cause in of(run, day) {
      for suspect in [cause.suspect, cause.accomplice else cause.suspect] {
        :action(action) = suspect else continue
        if action.control != :removal or action.instead <= action.actual { continue }
        expect not was_young(run, action.hour, day.last())
      }
    }
  }
}

// The claims are about what a cause says. The tests below are about what its replay really does.
fn accused(cause: Cause) -> List<Suspect> {
  if cause.accomplice is some(other) { [cause.suspect, other] } else { [cause.suspect] }
}

fn settings_without(run: Run, actions: [Action], hour: Hour) -> Settings {
  var settings = settings_at(run.changes, hour)
  for action in actions {
    real = settings.get(action.control)
    is_astray = (real - action.instead).sign() == (action.actual - action.instead).sign()
    if action.hour <= hour < action.until and is_astray {
      settings.set(action.control, action.instead)
    }
  }

  settings
}

// No replay may remove more of a young sludge than was really removed at that hour.
fn check_replays(run: Run) {
  for day in days(run) {
    for cause in of(run, day) {
      actions =
        accused(cause).filter_map(suspect => if suspect is :action(action) { action } else { none })
      troubles = run.upsets.filter(upset => not accused(cause).has(:upset(upset)))
      var twin = plant.steady, readings: List<Gauges> = [plant.steady.gauges()]
      for hour in 0..day.last() {
        settings = settings_without(run, actions, hour)
        twin.run_hour(settings, upsets.conditions_at(troubles, hour))
        readings.push(twin.gauges())
        if was_young(run, hour, hour) {
          expect settings.removal <= settings_at(run.changes, hour).removal
        }
      }

      expect cause.replay.readings == readings
    }
  }
}

test "a cause's replay is what a fresh plant does with just that undone" (seed: u16) {
  set_time_limit(120s)
  check_replays(restless(seed))
}

test "a later day's replay is what a fresh plant does with just that cause undone" (seed: u16) {
  set_time_limit(120s)
  (shift, moves) = neglectful(seed)
  check_replays(play(shift, moves, min(shift.end(), march(21, 0))))
}

test "a pair's replay is what a fresh plant does with both of them undone" {
  moves: List<(Hour, Control, Int)> = [
    (176, :air, 49), (185, :air, 2), (208, :removal, 7), (221, :air, 91),
  ]
  check_replays(play(:first_storm, moves, 260))
}

test "a slow raise of removal from below the usual is replayed as a fresh plant does without it" {
  run = play(:month, [(march(15, 8), :removal, 8), (march(15, 12), :removal, 40)], march(21, 0))
  expect blamed(run).has("removal 40 on Mar 15, 08:00")
  check_replays(run)
}

test "more air or return flow is blamed only if the river was the worse for it" (seed: u16) {
  set_time_limit(120s)
  (shift, moves) = drawn(seed)
  for run in [play(shift, moves, shift.end()), restless(seed)] {
    for day in days(run) {
      for cause in of(run, day) {
        :action(action) = cause.suspect else continue
        if action.control == :removal or action.actual < action.instead { continue }
        expect excess(cause.replay.readings) < excess(run.trace()[..=day.last()])
      }
    }
  }
}

// `otherwise` is the shift without something that she did to this control. If that would have taken
// a fifth off the day's trouble she's told, and if it would have cleared the day she's told first.
fn expect_told(run: Run, otherwise: Run, day: Day, control: Control) {
  real = day.hours().average(run.cloudiness())
  gain = real - day.hours().average(otherwise.cloudiness())
  if not is_clear(otherwise, day.hours()) and gain < (real - 7.0) / 5.0 { return }

  named = of(run, day).map(cause => cause.suspect)
  position = named.find_where(
    suspect => suspect is :action(action) and action.control == control and action.hour >= handover
  )
  expect position is some(place)
    and not (is_clear(otherwise, day.hours())
      and named[..place].any(suspect => suspect is :action(action) and action.hour < handover))
}

test "on a later day, Sam never hides that she left a young sludge's removal above 5%" (seed: u16) {
  set_time_limit(120s)
  (shift, moves) = neglectful(seed)
  run = play(shift, moves, shift.end())
  for hour in handover..shift.end() {
    is_newly_young =
      was_young(run, hour, hour) and (hour == handover or not was_young(run, hour - 1, hour - 1))
    if not is_newly_young or settings_at(run.changes, hour).removal <= 5 { continue }

    put_right = moves.first_where(move => move.0 > hour and move.1 == :removal and move.2 <= 5)?.0
    spared = moves.filter(
      move => move.1 != :removal or not (hour <= move.0 < (put_right else 9999))
    ) + [(hour, Control.removal, 5)]
    otherwise = play(shift, spared.sorted_by(move => move.0), shift.end())
    for day in later_days(run) {
      if hour < day.last() { expect_told(run, otherwise, day, :removal) }
    }
  }
}

test "Sam never hides her move away from the usual, if a later day was clear without it" (
  seed: u16,
) {
  set_time_limit(120s)
  (shift, moves) = neglectful(seed)
  run = play(shift, moves, shift.end())
  for change in run.changes.filter(change => change.hour >= handover) {
    heading = (change.value - setting_before(run, change)).sign()
    if (change.value - Settings {}.get(change.control)).sign() != heading { continue }

    is_boost = change.control != :removal and heading > 0
    is_right = is_boost and change.control == :air and upsets.is_blower_out(run.upsets, change.hour)
    otherwise = play(shift, moves.filter(move => move.0 != change.hour), shift.end())
    for day in later_days(run) {
      if is_right or is_excused(run, change, day) or not is_clear(otherwise, day.hours()) {
        continue
      }

      held_off_worse =
        excess(otherwise.trace()[..=day.last()]) >= excess(run.trace()[..=day.last()])
      if not (is_boost and held_off_worse) { expect_told(run, otherwise, day, change.control) }
    }
  }
}

test "on a later day, Sam never hides her raise of a young sludge's removal, however small" (
  seed: u16,
) {
  set_time_limit(120s)
  var dice = random.new(seed)
  spared = [(handover, Control.removal, dice.below(6))]
  raise = (handover + 7 + dice.below(72), Control.removal, 6 + dice.below(7))
  run = play(:stripped, spared + [raise], march(18, 0))
  otherwise = play(:stripped, spared, march(18, 0))
  for day in later_days(run) {
    if raise.0 < day.last() { expect_told(run, otherwise, day, :removal) }
  }
}

test "a swing past the usual setting is named on a later day, if only undoing it alone clears it" {
  moves: List<(Hour, Control, Int)> = [
    (178, :air, 13), (258, :return_flow, 197), (332, :removal, 3), (345, :removal, 31),
  ]
  run = play(:month, moves, 840)
  expect of(run, :later(Period { first: 817, last: 840 })).any(cause => {
    cause.suspect is :action(move) and (move.hour, move.instead) == (345, 3)
  })
}

// A shift with one mistake in the day or two before a storm. Gives the moves without it as well.
fn slip_before_a_storm(seed: u16) -> (Run, Run, Hour) {
  var dice = random.new(seed)
  (shift, storm) = [(Shift.first_storm, march(10, 2)), (Shift.month, march(13, 16))][dice.below(2)]
  (control, value) = [
    (Control.air, 5 * dice.below(8)),
    (Control.air, 85 + 5 * dice.below(4)),
    (Control.return_flow, 50 + 25 * dice.below(6)),
  ][dice.below(3)]
  hour = storm - dice.below(40)
  mended: List<(Hour, Control, Int)> = [(handover, :air, 60), (handover, :removal, 12)]
  (
    play(shift, mended + [(hour, control, value)], storm + 48),
    play(shift, mended, storm + 48),
    hour,
  )
}

test "a move that brought a spell on leads, whatever came later that day" (seed: u16) {
  set_time_limit(120s)
  (run, otherwise, hour) = slip_before_a_storm(seed)
  clear = plant.steady.gauges().cloudiness
  for day in first_days(run).filter(found => found.hours().first > hour) {
    opening = Period { ..day.hours(), last: min(day.last(), day.hours().first + 5) }
    real = opening.average(run.cloudiness())
    gain = real - opening.average(otherwise.cloudiness())
    if not is_clear(otherwise, opening) or gain < 0.6 * (real - clear) { continue }

    last = day.last()
    is_boost = settings_at(run.changes, hour).air > 60
    if is_boost and excess(otherwise.trace()[..=last]) >= excess(run.trace()[..=last]) { continue }

    expect of(run, day).first()?.suspect is some(:action(move))
      and move.slip is :moved(_)
      and move.hour == hour
  }
}
