import random
import ./calendar { Hour, march }
import ./causes
import ./controls { Control, Settings, settings_at }
import ./hindsight { excess, is_clear, is_excused, was_young }
import ./plays { neglectful, play, setting_before }
import ./readbacks { blamed, explained, first_days, headlines, later_days, lead }
import ./run { Run }
import ./shifts { handover }
import ./spells { Day }
import ./story { explain }
import ./upsets

// An action comes ahead of an upset.

test "a slowed pump is blamed ahead of the storm that found it out" {
  expect blamed(Run(:first_storm)) == ["return_flow 175 on Mar 3, 09:00", "Storm"]
}

// A masked move that clears the day passes what would have masked it.

fn cut_in_month(hour: Hour, until: Hour) -> Run {
  play(:month, [(handover, :return_flow, 725), (handover, :removal, 12), (hour, :air, 20)], until)
}

test "her cut of the air is blamed, though Sam had cut it before" {
  stories = explained(cut_in_month(march(9, 8), march(10, 14)), march(9, 14))
  expect lead(stories) == ("You lowered the air from 45 to 20%", "Mar 9, 08:00")
  expect stories[0].otherwise.ends_with("the water stays clear.")
}

test "her cut follows Sam's if the water would have clouded without it, though less" {
  stories = explained(cut_in_month(march(12, 8), march(13, 15)), march(12, 15))
  expect headlines(stories)[..2]
    == ["Sam lowered the air from 60 to 45%", "You lowered the air from 45 to 20%"]
  expect stories[1].otherwise.ends_with("though the water still turns cloudy.")
}

test "the last straw leads, and the greater move before it follows" {
  run = play(:first_storm, [(handover, :air, 90), (march(9, 8), :air, 95)], march(10, 2))
  expect headlines(explain(run, first_days(run)[1]))
    == ["You raised the air from 90 to 95%", "You raised the air from 60 to 90%"]
}

test "a move that only just tipped the water over is named, but after a worse one elsewhere" {
  run = play(
    :blower,
    [
      (march(15, 15), :return_flow, 200),
      (march(16, 4), :air, 35),
      (march(17, 19), :return_flow, 700),
      (march(18, 10), :return_flow, 400),
      (march(18, 22), :return_flow, 200),
      (march(19, 20), :return_flow, 625),
    ],
    march(21, 14),
  )
  stories = explained(run, march(20, 14))
  expect headlines(stories) == [
    "You lowered the air from 60 to 35%",
    "You raised the return flow from 200 to 625 m³/h",
    "You lowered the return flow from 700 to 400 m³/h",
    "A storm arrived",
    "A blower failed",
  ]
  expect stories[1].otherwise.ends_with("the water stays clear.")
  expect stories[2].otherwise.ends_with("28 mg/L instead of 32 mg/L, and the water stays clear.")
}

test "removing too much too soon is put down to her, and the first spell to Sam alone" {
  run = play(:stripped, [(handover, :removal, 5), (march(13, 8), :removal, 25)], march(19, 0))
  stories = explained(run, march(17, 12))
  expect lead(stories) == ("You raised sludge removal from 5 to 25% a day", "Mar 13, 08:00")
  expect stories[0].otherwise.ends_with("the water stays clear.")
  expect headlines(explained(run, march(8, 1)))
    == ["Sam raised sludge removal from 12 to 35% a day"]
}

// On a later day, nothing of Sam's hides what she could have done.

// `otherwise` is the shift without something that she did to this control. If that would have taken
// a fifth off the day's trouble she's told, and if it would have cleared the day she's told first.
fn expect_told(run: Run, otherwise: Run, day: Day, control: Control) {
  real = day.hours().average(run.cloudiness())
  gain = real - day.hours().average(otherwise.cloudiness())
  if not is_clear(otherwise, day.hours()) and gain < (real - 7.0) / 5.0 { return }

  named = causes.of(run, day).map(cause => cause.suspect)
  position = named.find_where(
    suspect => suspect is :action(action) and action.control == control and action.hour >= handover
  )
  expect position is some(place)
    and not (is_clear(otherwise, day.hours())
      and named[..place].any(suspect => suspect is :action(action) and action.hour < handover))
}

test "on a later day, Sam never hides that she left a young sludge's removal above 5%" (seed: u16) {
  set_time_limit(120s)
  (shift, moves) = neglectful(seed)
  run = play(shift, moves, shift.end())
  for hour in handover..shift.end() {
    is_newly_young =
      was_young(run, hour, hour) and (hour == handover or not was_young(run, hour - 1, hour - 1))
    if not is_newly_young or settings_at(run.changes, hour).removal <= 5 { continue }

    put_right = moves.first_where(move => move.0 > hour and move.1 == :removal and move.2 <= 5)?.0
    spared = moves.filter(
      move => move.1 != :removal or not (hour <= move.0 < (put_right else 9999))
    ) + [(hour, Control.removal, 5)]
    otherwise = play(shift, spared.sorted_by(move => move.0), shift.end())
    for day in later_days(run) {
      if hour < day.last() { expect_told(run, otherwise, day, :removal) }
    }
  }
}

test "Sam never hides her move away from the usual, if a later day was clear without it" (
  seed: u16,
) {
  set_time_limit(120s)
  (shift, moves) = neglectful(seed)
  run = play(shift, moves, shift.end())
  for change in run.changes.filter(change => change.hour >= handover) {
    heading = (change.value - setting_before(run, change)).sign()
    if (change.value - Settings {}.get(change.control)).sign() != heading { continue }

    is_boost = change.control != :removal and heading > 0
    is_right = is_boost and change.control == :air and upsets.is_blower_out(run.upsets, change.hour)
    otherwise = play(shift, moves.filter(move => move.0 != change.hour), shift.end())
    for day in later_days(run) {
      if is_right or is_excused(run, change, day) or not is_clear(otherwise, day.hours()) {
        continue
      }

      held_off_worse =
        excess(otherwise.trace()[..=day.last()]) >= excess(run.trace()[..=day.last()])
      if not (is_boost and held_off_worse) { expect_told(run, otherwise, day, change.control) }
    }
  }
}

test "on a later day, Sam never hides her raise of a young sludge's removal, however small" (
  seed: u16,
) {
  set_time_limit(120s)
  var dice = random.new(seed)
  spared = [(handover, Control.removal, dice.below(6))]
  raise = (handover + 7 + dice.below(72), Control.removal, 6 + dice.below(7))
  run = play(:stripped, spared + [raise], march(18, 0))
  otherwise = play(:stripped, spared, march(18, 0))
  for day in later_days(run) {
    if raise.0 < day.last() { expect_told(run, otherwise, day, :removal) }
  }
}
