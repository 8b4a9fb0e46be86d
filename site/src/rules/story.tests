import ./actions
import ./calendar { march, stamp }
import ./periods { Period }
import ./plant
import ./plays { drawn, play, restless, slowed_before_a_storm }
import ./readbacks { days, explained, latest_spell }
import ./shifts { handover }
import ./controls

// A headline says who did what.

test "a control that was left too long is worded by what it was left after" {
  raised = play(:blower, [(march(9, 13), :air, 100)], march(15, 0))
  expect explained(raised, latest_spell(raised))[0].headline
    == "You left the air at 100% after the blower was mended"
  rested =
    play(:stripped, [(handover, :removal, 0), (march(23, 6), :return_flow, 900)], march(26, 0))
  expect explained(rested, latest_spell(rested))[0].headline
    == "You left sludge removal at 0% a day after the sludge reached its target age"
}

test "a habit is worded by its furthest setting, and shared with Sam if he began it" {
  changes = [
    (57, 45), (80, 60), (200, 20), (220, 60), (240, 50), (260, 70), (280, 60), (290, 90),
  ].map(((hour, value)) => controls.Change { hour, control: :air, value })
  habits = actions.habits(actions.moves(changes, :air, 300), 300)
  expect habits.map(habit => headline(:action(habit))) == [
    "You and Sam lowered the air more than once, as far as 20%",
    "You raised the air more than once, as far as 90%",
  ]
}

// The steps lead from the cause to the cloudy water.

// Each line of the first story.
fn lines(stories: [Story]) -> List<Text> {
  story = stories[0]
  [story.headline] + story.steps.map(step => "{stamp(step.hour)} {step.words}") + [story.otherwise]
}

test "a story runs from the action, through the gauges, to the cloudy water" {
  run = play(:stripped, [], march(10, 0))
  average = (run.cloudiness()[march(8, 1)..march(9, 1)].sum() / 24.0).ceil()
  expect lines(explained(run, latest_spell(run))) == [
    "Sam raised sludge removal from 12 to 35% a day",
    "Mar 4, 22:00 Sludge age was down to 4.9 days. Young microbes don't clump well enough to sink.",
    "Mar 8, 01:00 The discharge turned cloudy.",
    "Replayed with sludge removal at 12% a day, the spell's first day averages 8 mg/L instead of {average} mg/L, and the water stays clear.",
  ]
}

test "a story cites a lab result only once it has been reported" {
  // The sample of March 9 is the first that's too bulky, and it's due three days later.
  var run =
    play(:month, [(march(8, 8), :return_flow, 900), (march(8, 8), :removal, 12)], march(12, 9))
  expect explained(run, latest_spell(run))[0].headline == "Sam lowered the air from 60 to 45%"
  expect not lines(explained(run, latest_spell(run))).any(line => line.contains("The lab"))
  run.advance_to(march(12, 10))
  expect lines(explained(run, latest_spell(run))).has(
    "Mar 9, 10:00 Filaments had spread. The lab later put this hour's bulkiness at 179.0 mL/g."
  )
}

test "only a spell's own first day is called that, or said to turn or grow cloudy" (seed: u16) {
  set_time_limit(120s)
  run = restless(seed)
  for day in days(run) {
    for story in explain(run, day) {
      words = (story.steps.map(step => step.words) + [story.otherwise]).join(" ")
      is_a_start = ["first day", "turned", "turns", "grew"].any(word => words.contains(word))
      expect is_a_start == (day is :first(_))
    }
  }
}

// The layer is said to begin spilling only when it did.

// When the stories say that the layer began to spill.
fn spills(stories: [Story]) -> List<Text> {
  stories
    .flat_map(story => story.steps)
    .filter(step => step.words.contains("began to spill"))
    .map(step => stamp(step.hour))
}

test "a storm's story doesn't say that a layer which was spilling already began to" {
  // The two earlier ones are in Sam's stories, and of a spill that had long since stopped.
  expect spills(explained(slowed_before_a_storm(), march(13, 13)))
    == ["Mar 13, 08:00", "Mar 8, 13:00", "Mar 8, 13:00"]
}

test "a later day's story doesn't say that a layer which was spilling already began to" {
  run = play(:month, [(handover, :return_flow, 50)], march(16, 0))
  stories = days(run).flat_map(day => explain(run, day))
  expect run.gauges_at(march(13, 16)).layer > 3.0 and not spills(stories).is_empty()
  expect not spills(stories).has("Mar 13, 17:00")
}

test "a spill is dated when it really began, and the layer isn't said to rise after it" (
  seed: u16,
) {
  set_time_limit(120s)
  run = restless(seed)
  for day in days(run) {
    for story in explain(run, day) {
      for i, step in story.steps {
        if not step.words.contains("began to spill") { continue }
        expect run.gauges_at(step.hour - 1).layer <= 3.0 < run.gauges_at(step.hour).layer
        expect not story.steps[i..].any(later => later.words.contains("had risen"))
      }
    }
  }
}

// The last sentence says what the replay found.

test "a replay that clouds the water at another time isn't said to stay clear" {
  run = play(:blower, [(march(9, 13), :air, 100), (march(9, 23), :air, 75)], march(12, 18))
  story = explained(run, march(11, 18))[1]
  expect story.headline == "A blower failed"
  expect story.cause.replay.readings[march(9, 22)].cloudiness > 30.0
  expect story.otherwise.ends_with("it's cloudy on Mar 9, 22:00, when the real water was clear.")
}

test "the water is said to stay clear just when the replay ends the spell and starts no other" (
  seed: u16,
) {
  set_time_limit(120s)
  run = restless(seed)
  for day in days(run) {
    for story in explain(run, day) {
      is_clear = every hour, gauges in story.cause.replay.readings {
        gauges.cloudiness <= 30.0
          or (hour < day.hours().first and run.gauges_at(hour).cloudiness > 30.0)
      }

      expect story.otherwise.ends_with("the water stays clear.") == is_clear
    }
  }
}

test "a replay's hour takes the place of its averages just when its first six hours are all it has" (
  seed: u16,
) {
  set_time_limit(120s)
  (shift, moves) = drawn(seed)
  run = play(shift, moves, shift.end())
  clear = plant.steady.gauges().cloudiness
  for day in days(run) {
    first = day.hours().first
    for story in explain(run, day) {
      (real, replayed) = (run.cloudiness(), story.cause.replay.cloudiness())
      [opening, whole] = [5, 23].map(hours => {
        part = Period { first, last: min(day.last(), first + hours) }
        (part.average(real) - part.average(replayed)) / (part.average(real) - clear)
      }) else panic("there are two")

      is_her_move =
        story.cause.suspect is :action(move) and move.slip is :moved(_) and move.hour >= handover
      is_due = is_her_move
        and story.cause.accomplice is none
        and day is :first(_)
        and opening >= 0.6
        and whole < 0.6
      match replayed[first..].find_where(reading => reading > 30.0) {
        some(delay) if is_due and delay >= 6 => expect story.otherwise.ends_with(
          ", this spell doesn't begin until {stamp(first + delay)}."
        )
        else => expect story.otherwise.contains(" averages ")
      }
    }
  }
}
