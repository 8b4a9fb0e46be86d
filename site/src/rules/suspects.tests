import random
import ./advice
import ./calendar { Hour, march, stamp }
import ./causes
import ./controls { Control, settings_at }
import ./hindsight { is_clear, was_young }
import ./periods { Period }
import ./plays { drawn, play, setting_before }
import ./readbacks { blamed, days, explained, first_days, headlines, latest_spell, lead }
import ./run { Run }
import ./shifts { handover }
import ./story { Story, explain }

fn eased_in_first_storm() -> List<Story> {
  moves = [(march(9, 2), Control.return_flow, 600), (march(10, 8), Control.return_flow, 275)]
  explained(play(:first_storm, moves, march(11, 12)), march(10, 12))
}

// An easing is a suspect, whatever setting it goes to.

test "lowering the return flow in a storm is blamed, even to the usual setting" {
  stories = eased_in_first_storm()
  expect lead(stories) == ("You lowered the return flow from 600 to 275 m³/h", "Mar 10, 08:00")
  expect stories[0].otherwise
    == "Replayed with the return flow at 600 m³/h, the spell's first day averages 18 mg/L instead of 97 mg/L, and the water stays clear."
}

test "lowering the air while a blower is out is blamed, even toward the usual setting" {
  (air, first, real) = each((60, march(11, 1), 39), (70, march(11, 12), 33))
  run = play(:blower, [(march(9, 13), :air, 100), (march(10, 13), :air, air)], first + 24)
  stories = explained(run, first)
  expect headlines(stories) == ["You lowered the air from 100 to {air}%", "A blower failed"]
  expect stories[0].cause.suspect.hour() == march(10, 13)
  expect stories[0].otherwise
    == "Replayed with the air at 100%, the spell's first day averages 8 mg/L instead of {real} mg/L, and the water stays clear."
}

test "easing off is blamed, and not an hour's delay before it" {
  run = play(:blower, [(march(9, 14), :air, 100), (march(11, 13), :air, 60)], march(13, 1))
  expect headlines(explained(run, march(12, 1)))
    == ["You lowered the air from 100 to 60%", "A blower failed"]
}

test "easing off is blamed, and not the advice that she took before it" {
  var run = Run(:month)
  for hour in handover..=march(23, 16) {
    run.advance_to(hour)
    for tip in advice.tips(run) { run.set(tip.control, tip.to) }
  }

  run.advance_to(march(24, 0))
  run.set(:return_flow, 275)
  run.advance_to(march(24, 3))
  run.set(:air, 60)
  run.advance_to(march(25, 1))
  stories = explained(run, march(24, 1))
  expect headlines(stories)
    == ["You lowered the return flow from 900 to 275 m³/h", "A storm arrived", "A blower failed"]
  expect stories[0].otherwise.ends_with("the water stays clear.")
}

test "going back to the usual settings isn't blamed once the upset is over, or in dry weather" {
  run = play(
    :blower,
    [
      (march(9, 13), :air, 100),
      (march(13, 1), :air, 60),
      (march(14, 8), :return_flow, 600),
      (march(15, 8), :return_flow, 275),
    ],
    march(19, 4),
  )
  expect headlines(explained(run, march(18, 4))) == [
    "You left the return flow at 275 m³/h as a storm arrived",
    "A storm arrived",
    "A blower failed",
  ]
}

test "easing off as one storm drains away isn't blamed for the next" {
  run = play(
    :month,
    [
      (handover, :air, 60),
      (handover, :removal, 12),
      (handover, :return_flow, 900),
      (march(14, 16), :return_flow, 275),
      (march(20, 3), :air, 100),
    ],
    march(24, 2),
  )
  expect explained(run, latest_spell(run))[0].headline
    == "You left the return flow at 275 m³/h as a storm arrived"
}

// More air is right while a blower is out, and a suspect from its repair.

test "air that was rightly turned up is blamed only from the repair" {
  run = play(:blower, [(march(9, 13), :air, 100)], march(15, 0))
  expect blamed(run) == ["air 100 on Mar 13, 01:00"]
}

test "turning the air up just after a repair isn't hidden by a raise just before it" {
  run = play(
    :blower,
    [
      (march(9, 13), :air, 100),
      (march(12, 16), :air, 60),
      (march(12, 23), :air, 65),
      (march(13, 3), :air, 100),
    ],
    march(14, 5),
  )
  expect lead(explained(run, march(13, 5)))
    == ("You raised the air from 65 to 100%", "Mar 13, 03:00")
}

test "however quickly the air is moved, a raise is tried just when both blowers work" (seed: u16) {
  var dice = random.new(seed), run = Run(:blower)
  failure = run.upsets[0]
  run.advance_to([failure.start, failure.end()][dice.below(2)] - 9)
  for _ in 0..6 {
    run.set(:air, run.settings().air + 5 * (dice.below(5) - 1))
    run.advance_to(run.now() + 1 + dice.below(5))
  }

  tried = actions_before(run, :day(:first(Period { first: run.now(), last: run.now() })))
  for change in run.changes {
    if change.value <= max(60, setting_before(run, change)) { continue }

    // A move takes in this change if the air only went up from the one to the other.
    is_tried = tried.any(move => {
      move.slip is :moved(_)
        and move.hour <= change.hour
        and move.actual >= change.value
        and run.changes.all(other => {
          not (move.hour <= other.hour <= change.hour) or other.value > setting_before(run, other)
        })
    })

    expect is_tried != failure.is_on(change.hour)
  }
}

// A control that was left as it was is a suspect until it's put right, unless that was enough.

test "doing nothing is blamed, and a slip that was mended isn't" {
  expect blamed(play(:first_storm, [], march(12, 0)))
    == ["return_flow 275 on Mar 10, 02:00", "Storm"]
  expect blamed(play(:blower, [], march(11, 0))) == ["air 60 on Mar 9, 13:00", "Blower failure"]
}

test "she isn't blamed for meeting a storm with a return flow that was enough" {
  expect not headlines(eased_in_first_storm()).any(headline => headline.contains("You left"))
}

test "she's still blamed for meeting a failure with too little air, though she raised it later" {
  stories = explained(play(:blower, [(march(11, 13), :air, 100)], march(11, 1)), march(10, 1))
  expect stories[0].headline == "You left the air at 60% when a blower failed"
}

test "she's never blamed for leaving a setting that would have seen the upset through" (seed: u16) {
  set_time_limit(120s)
  (shift, moves) = drawn(seed)
  run = play(shift, moves, shift.end())
  for day in days(run) {
    for cause in causes.of(run, day) {
      :action(action) = cause.suspect else continue
      if action.slip is not (:storm_came | :blower_failed) or action.hour < handover { continue }
      upset = run.upsets.first_where(found => found.start == action.hour) else panic("no upset")
      held = moves.filter(
        move => move.1 != action.control or not (upset.start < move.0 < upset.end())
      ) + [(upset.end(), action.control, settings_at(run.changes, upset.end()).get(action.control))]
      otherwise = play(shift, held.sorted_by(move => move.0), day.last())
      expect not is_clear(otherwise, day.hours())
    }
  }
}

test "an hour's delay in turning the air down isn't blamed for the shortage that came after" {
  run = play(:blower, [(march(9, 13), :air, 100), (march(13, 2), :air, 40)], march(15, 17))
  expect headlines(explained(run, march(14, 17)))
    == ["You lowered the air from 100 to 40%", "A blower failed"]
}

test "a late answer to a failed blower isn't blamed for a cut that came days after it" {
  run = play(:blower, [(march(10, 6), :air, 100), (march(12, 17), :air, 35)], march(14, 2))
  expect headlines(explained(run, march(13, 2))) == ["You lowered the air from 100 to 35%"]
}

// A control's moves to one side are also tried as a habit.

test "many small hauls are blamed as one habit" {
  var run = play(:blower, [(march(8, 8), :return_flow, 400)], march(8, 8))
  while run.gauges().cloudiness <= 30.0 and not run.is_over() {
    run.set(:air, if run.conditions().is_blower_out { 100 } else { 60 })
    run.set(:removal, if run.now() % 8 == 7 { 12 } else { 40 })
    run.advance_to(run.now() + 1)
  }

  expect blamed(run) == ["removal 40 on Mar 8, 08:00"]
}

test "her many small hauls aren't hidden behind Sam's large one" {
  var run = play(:stripped, [(handover, :removal, 5)], march(9, 12))
  while run.now() < march(18, 0) {
    run.set(:removal, if run.now() % 12 < 7 { 40 } else { 5 })
    run.advance_to(run.now() + 1)
  }

  run.advance_to(march(18, 1))
  stories = explained(run, march(17, 1))
  expect lead(stories)
    == ("You raised sludge removal more than once, as far as 40% a day", "Mar 9, 12:00")
  expect stories[0].otherwise.starts_with("Replayed with sludge removal at 5% a day,")
}

// Hindsight never suggests removing more of a young sludge.

test "sparing a young sludge is blamed only from when it reached its target" {
  run = play(
    :stripped,
    [(march(8, 8), :removal, 0), (march(23, 6), :return_flow, 900)],
    march(26, 0),
  )
  of_age = (run.trace().find_last_where(gauges => gauges.age < 5.0) else 0) + 1
  expect of_age > march(14, 0) and blamed(run) == ["removal 0 on {stamp(of_age)}", "Storm"]
}

test "no cause's replay removes more of a sludge that was too young" (seed: u16) {
  set_time_limit(120s)
  (shift, moves) = drawn(seed)
  run = play(shift, moves, shift.end())
  for day in days(run) {
    for cause in causes.of(run, day) {
      for suspect in [cause.suspect, cause.accomplice else cause.suspect] {
        :action(action) = suspect else continue
        if action.control != :removal or action.instead <= action.actual { continue }
        expect not was_young(run, action.hour, day.last())
      }
    }
  }
}

test "going back to a young sludge, she isn't shown more removal than it had" {
  run = play(:month, [(march(15, 8), :removal, 40)], march(19, 0))
  expect run.gauges_at(march(15, 8)).age < 5.0
  stories = explain(run, first_days(run)[3])
  story = stories.first_where(found => found.headline.starts_with("You raised")) else panic("none")
  expect story.headline == "You raised sludge removal from 6 to 40% a day"
  expect story.otherwise.starts_with("Replayed with sludge removal at 6% a day,")
}

test "removal that she raised as the sludge turned young is replayed no higher than it had been" {
  var run = play(:month, [(march(14, 0), :removal, 3)], march(14, 0))
  while run.gauges().age >= 5.0 { run.advance_to(run.now() + 1) }

  fell = run.now()
  run.set(:removal, 11)
  run.advance_to(fell + 48)
  day = Period { first: fell + 24, last: fell + 47 }
  tried = fair(actions_before(run, :day(:later(day))), run, day.last)
    .filter(action => action.slip == :fell_young)
  expect tried.map(action => (action.hour, action.actual, action.instead)) == [(fell, 11, 3)]
}

// On a later day, not sparing a young sludge is a suspect too.

test "leaving removal up is dated from when the sludge fell below target, on later days only" {
  moves = [
    (handover, Control.air, 60),
    (handover, Control.removal, 12),
    (march(12, 8), Control.removal, 19),
  ]
  run = play(:month, moves, march(36, 8))
  expect run.gauges_at(march(18, 10)).age >= 5.0 and run.gauges_at(march(18, 11)).age < 5.0
  left = "You left sludge removal at 19% a day when the sludge fell below its target age"
  stories = explained(run, march(35, 13))
  expect lead(stories) == (left, "Mar 18, 11:00")
  expect stories[0].otherwise.starts_with("Replayed with sludge removal at 5% a day, that day")

  // The very same hours, if they were a spell's first.
  expect not headlines(explain(run, :first(Period { first: march(35, 13), last: march(36, 8) })))
    .has(left)
}

test "going back to the usual removal too soon is put down to her, on later days only" {
  run = play(:stripped, [(handover, :removal, 5), (march(9, 8), :removal, 12)], march(15, 1))
  hers = "You raised sludge removal from 5 to 12% a day"
  stories = explained(run, march(14, 1))
  expect lead(stories) == (hers, "Mar 9, 08:00")
  expect stories[0].otherwise.starts_with(
    "Replayed with sludge removal at 5% a day, that day averages 25 mg/L instead of"
  )
  expect stories[0].otherwise.ends_with("and the water stays clear.")
  expect headlines(explained(run, march(8, 1)))
    == ["Sam raised sludge removal from 12 to 35% a day"]

  // The very same hours, if they were a spell's first.
  expect not headlines(explain(run, :first(Period { first: march(14, 1), last: march(15, 0) })))
    .has(hers)
}

test "going back to the usual removal too soon is put down to her, even if she overshoots it" {
  moves: List<(Hour, Control, Int)> = [
    (handover, :removal, 5),
    (march(9, 8), :removal, 14),
    (march(9, 9), :removal, 12),
  ]
  expect lead(explained(play(:stripped, moves, march(15, 1)), march(14, 1)))
    == ("You raised sludge removal from 5 to 14% a day", "Mar 9, 08:00")
}
