import ./actions
import ./advice
import ./calendar { Hour, march, stamp }
import ./controls { Control }
import ./periods { Period }
import ./plant
import ./plays { drawn, play, restless }
import ./readbacks { days, explained, first_days, headlines, latest_spell, lead }
import ./run { Run }
import ./shifts { handover }

// Each line of the first story.
fn lines(stories: [Story]) -> List<Text> {
  story = stories[0]
  [story.headline] + story.steps.map(step => "{stamp(step.hour)} {step.words}") + [story.otherwise]
}

test "a story runs from the action, through the gauges, to the cloudy water" {
  run = play(:stripped, [], march(10, 0))
  average = (run.cloudiness()[march(8, 1)..march(9, 1)].sum() / 24.0).ceil()
  expect lines(explained(run, latest_spell(run))) == [
    "Sam raised sludge removal from 12 to 35% a day",
    "Mar 4, 22:00 Sludge age was down to 4.9 days. Young microbes don't clump well enough to sink.",
    "Mar 8, 01:00 The discharge turned cloudy.",
    "Replayed with sludge removal at 12% a day, the spell's first day averages 8 mg/L instead of {average} mg/L, and the water stays clear.",
  ]
}

test "a story cites a lab result only once it has been reported" {
  // The sample of March 9 is the first that's too bulky, and it's due three days later.
  var run =
    play(:month, [(march(8, 8), :return_flow, 900), (march(8, 8), :removal, 12)], march(12, 9))
  expect explained(run, latest_spell(run))[0].headline == "Sam lowered the air from 60 to 45%"
  expect not lines(explained(run, latest_spell(run))).any(line => line.contains("The lab"))
  run.advance_to(march(12, 10))
  expect lines(explained(run, latest_spell(run))).has(
    "Mar 9, 10:00 Filaments had spread. The lab later put this hour's bulkiness at 179.0 mL/g."
  )
}

fn eased_in_first_storm() -> List<Story> {
  moves = [(march(9, 2), Control.return_flow, 600), (march(10, 8), Control.return_flow, 275)]
  explained(play(:first_storm, moves, march(11, 12)), march(10, 12))
}

test "she isn't blamed for meeting a storm with a return flow that was enough" {
  expect not headlines(eased_in_first_storm()).any(headline => headline.contains("You left"))
}

test "she's still blamed for meeting a failure with too little air, though she raised it later" {
  stories = explained(play(:blower, [(march(11, 13), :air, 100)], march(11, 1)), march(10, 1))
  expect stories[0].headline == "You left the air at 60% when a blower failed"
}

test "lowering the return flow in a storm is blamed, even to the usual setting" {
  stories = eased_in_first_storm()
  expect lead(stories) == ("You lowered the return flow from 600 to 275 m³/h", "Mar 10, 08:00")
  expect stories[0].otherwise
    == "Replayed with the return flow at 600 m³/h, the spell's first day averages 18 mg/L instead of 97 mg/L, and the water stays clear."
}

test "lowering the air while a blower is out is blamed, even toward the usual setting" {
  (air, first, real) = each((60, march(11, 1), 39), (70, march(11, 12), 33))
  run = play(:blower, [(march(9, 13), :air, 100), (march(10, 13), :air, air)], first + 24)
  stories = explained(run, first)
  expect headlines(stories) == ["You lowered the air from 100 to {air}%", "A blower failed"]
  expect stories[0].cause.suspect.hour() == march(10, 13)
  expect stories[0].otherwise
    == "Replayed with the air at 100%, the spell's first day averages 8 mg/L instead of {real} mg/L, and the water stays clear."
}

test "easing off is blamed, and not an hour's delay before it" {
  run = play(:blower, [(march(9, 14), :air, 100), (march(11, 13), :air, 60)], march(13, 1))
  expect headlines(explained(run, march(12, 1)))
    == ["You lowered the air from 100 to 60%", "A blower failed"]
}

test "easing off is blamed, and not the advice that she took before it" {
  var run = Run(:month)
  for hour in handover..=march(23, 16) {
    run.advance_to(hour)
    for tip in advice.tips(run) { run.set(tip.control, tip.to) }
  }

  run.advance_to(march(24, 0))
  run.set(:return_flow, 275)
  run.advance_to(march(24, 3))
  run.set(:air, 60)
  run.advance_to(march(25, 1))
  stories = explained(run, march(24, 1))
  expect headlines(stories)
    == ["You lowered the return flow from 900 to 275 m³/h", "A storm arrived", "A blower failed"]
  expect stories[0].otherwise.ends_with("the water stays clear.")
}

test "easing off past the usual setting is replayed where she had it" {
  run = play(
    :first_storm,
    [(march(9, 2), :return_flow, 600), (march(10, 8), :return_flow, 200)],
    march(11, 11),
  )
  stories = explained(run, march(10, 11))
  expect headlines(stories)
    == ["You lowered the return flow from 600 to 200 m³/h", "A storm arrived"]
  expect stories[0].otherwise.starts_with("Replayed with the return flow at 600 m³/h,")
}

test "going back to the usual settings isn't blamed once the upset is over, or in dry weather" {
  run = play(
    :blower,
    [
      (march(9, 13), :air, 100),
      (march(13, 1), :air, 60),
      (march(14, 8), :return_flow, 600),
      (march(15, 8), :return_flow, 275),
    ],
    march(19, 4),
  )
  expect headlines(explained(run, march(18, 4))) == [
    "You left the return flow at 275 m³/h as a storm arrived",
    "A storm arrived",
    "A blower failed",
  ]
}

test "easing off as one storm drains away isn't blamed for the next" {
  run = play(
    :month,
    [
      (handover, :air, 60),
      (handover, :removal, 12),
      (handover, :return_flow, 900),
      (march(14, 16), :return_flow, 275),
      (march(20, 3), :air, 100),
    ],
    march(24, 2),
  )
  expect explained(run, latest_spell(run))[0].headline
    == "You left the return flow at 275 m³/h as a storm arrived"
}

test "a control that was left too long is worded by what it was left after" {
  raised = play(:blower, [(march(9, 13), :air, 100)], march(15, 0))
  expect explained(raised, latest_spell(raised))[0].headline
    == "You left the air at 100% after the blower was mended"
  rested =
    play(:stripped, [(handover, :removal, 0), (march(23, 6), :return_flow, 900)], march(26, 0))
  expect explained(rested, latest_spell(rested))[0].headline
    == "You left sludge removal at 0% a day after the sludge reached its target age"
}

test "a habit is worded by its furthest setting, and shared with Sam if he began it" {
  changes = [
    (57, 45), (80, 60), (200, 20), (220, 60), (240, 50), (260, 70), (280, 60), (290, 90),
  ].map(((hour, value)) => controls.Change { hour, control: :air, value })
  habits = actions.habits(actions.moves(changes, :air, 300), 300)
  expect habits.map(habit => headline(:action(habit))) == [
    "You and Sam lowered the air more than once, as far as 20%",
    "You raised the air more than once, as far as 90%",
  ]
}

test "an hour's delay in turning the air down isn't blamed for the shortage that came after" {
  run = play(:blower, [(march(9, 13), :air, 100), (march(13, 2), :air, 40)], march(15, 17))
  expect headlines(explained(run, march(14, 17)))
    == ["You lowered the air from 100 to 40%", "A blower failed"]
}

test "a late answer to a failed blower isn't blamed for a cut that came days after it" {
  run = play(:blower, [(march(10, 6), :air, 100), (march(12, 17), :air, 35)], march(14, 2))
  expect headlines(explained(run, march(13, 2))) == ["You lowered the air from 100 to 35%"]
}

test "raising the return flow for a storm isn't blamed, when it held off a far worse spill" {
  moves = [(march(9, 8), Control.return_flow, 600), (march(10, 10), Control.return_flow, 375)]
  expect headlines(explained(play(:first_storm, moves, march(11, 16)), march(10, 16)))
    == ["You lowered the return flow from 600 to 375 m³/h", "A storm arrived"]
}

test "a replay that clouds the water at another time isn't said to stay clear" {
  run = play(:blower, [(march(9, 13), :air, 100), (march(9, 23), :air, 75)], march(12, 18))
  story = explained(run, march(11, 18))[1]
  expect story.headline == "A blower failed"
  expect story.cause.replay.readings[march(9, 22)].cloudiness > 30.0
  expect story.otherwise.ends_with("it's cloudy on Mar 9, 22:00, when the real water was clear.")
}

test "the water is said to stay clear just when the replay ends the spell and starts no other" (
  seed: u16,
) {
  set_time_limit(120s)
  run = restless(seed)
  for day in days(run) {
    for story in explain(run, day) {
      is_clear = every hour, gauges in story.cause.replay.readings {
        gauges.cloudiness <= 30.0
          or (hour < day.hours().first and run.gauges_at(hour).cloudiness > 30.0)
      }

      expect story.otherwise.ends_with("the water stays clear.") == is_clear
    }
  }
}

test "going back to a young sludge, she isn't shown more removal than it had" {
  run = play(:month, [(march(15, 8), :removal, 40)], march(19, 0))
  expect run.gauges_at(march(15, 8)).age < 5.0
  stories = explain(run, first_days(run)[3])
  story = stories.first_where(found => found.headline.starts_with("You raised")) else panic("none")
  expect story.headline == "You raised sludge removal from 6 to 40% a day"
  expect story.otherwise.starts_with("Replayed with sludge removal at 6% a day,")
}

test "turning the air up just after a repair isn't hidden by a raise just before it" {
  run = play(
    :blower,
    [
      (march(9, 13), :air, 100),
      (march(12, 16), :air, 60),
      (march(12, 23), :air, 65),
      (march(13, 3), :air, 100),
    ],
    march(14, 5),
  )
  expect lead(explained(run, march(13, 5)))
    == ("You raised the air from 65 to 100%", "Mar 13, 03:00")
}

test "only a spell's own first day is called that, or said to turn or grow cloudy" (seed: u16) {
  set_time_limit(120s)
  run = restless(seed)
  for day in days(run) {
    for story in explain(run, day) {
      words = (story.steps.map(step => step.words) + [story.otherwise]).join(" ")
      is_a_start = ["first day", "turned", "turns", "grew"].any(word => words.contains(word))
      expect is_a_start == (day is :first(_))
    }
  }
}

test "her many small hauls aren't hidden behind Sam's large one" {
  var run = play(:stripped, [(handover, :removal, 5)], march(9, 12))
  while run.now() < march(18, 0) {
    run.set(:removal, if run.now() % 12 < 7 { 40 } else { 5 })
    run.advance_to(run.now() + 1)
  }

  run.advance_to(march(18, 1))
  stories = explained(run, march(17, 1))
  expect lead(stories)
    == ("You raised sludge removal more than once, as far as 40% a day", "Mar 9, 12:00")
  expect stories[0].otherwise.starts_with("Replayed with sludge removal at 5% a day,")
}

test "leaving removal up is dated from when the sludge fell below target, on later days only" {
  moves = [
    (handover, Control.air, 60),
    (handover, Control.removal, 12),
    (march(12, 8), Control.removal, 19),
  ]
  run = play(:month, moves, march(36, 8))
  expect run.gauges_at(march(18, 10)).age >= 5.0 and run.gauges_at(march(18, 11)).age < 5.0
  left = "You left sludge removal at 19% a day when the sludge fell below its target age"
  stories = explained(run, march(35, 13))
  expect lead(stories) == (left, "Mar 18, 11:00")
  expect stories[0].otherwise.starts_with("Replayed with sludge removal at 5% a day, that day")

  // The very same hours, if they were a spell's first.
  expect not headlines(explain(run, :first(Period { first: march(35, 13), last: march(36, 8) })))
    .has(left)
}

test "going back to the usual removal too soon is put down to her, on later days only" {
  run = play(:stripped, [(handover, :removal, 5), (march(9, 8), :removal, 12)], march(15, 1))
  hers = "You raised sludge removal from 5 to 12% a day"
  stories = explained(run, march(14, 1))
  expect lead(stories) == (hers, "Mar 9, 08:00")
  expect stories[0].otherwise.starts_with(
    "Replayed with sludge removal at 5% a day, that day averages 25 mg/L instead of"
  )
  expect stories[0].otherwise.ends_with("and the water stays clear.")
  expect headlines(explained(run, march(8, 1)))
    == ["Sam raised sludge removal from 12 to 35% a day"]

  // The very same hours, if they were a spell's first.
  expect not headlines(explain(run, :first(Period { first: march(14, 1), last: march(15, 0) })))
    .has(hers)
}

test "going back to the usual removal too soon is put down to her, even if she overshoots it" {
  moves: List<(Hour, Control, Int)> = [
    (handover, :removal, 5),
    (march(9, 8), :removal, 14),
    (march(9, 9), :removal, 12),
  ]
  expect lead(explained(play(:stripped, moves, march(15, 1)), march(14, 1)))
    == ("You raised sludge removal from 5 to 14% a day", "Mar 9, 08:00")
}

test "the cut that clouded the water still leads once a storm has followed it" {
  moves: List<(Hour, Control, Int)> = [
    (march(9, 13), :air, 100), (march(13, 1), :air, 60), (march(17, 10), :air, 0),
  ]
  stories = explained(play(:blower, moves, march(18, 19)), march(17, 19))
  expect headlines(stories) == ["You lowered the air from 60 to 0%", "A storm arrived"]
  expect stories[0].otherwise
    == "Replayed with the air at 60%, this spell doesn't begin until Mar 18, 04:00."
}

fn slowed_before_a_storm() -> List<Story> {
  moves: List<(Hour, Control, Int)> = [
    (handover, :air, 60),
    (handover, :removal, 12),
    (march(12, 18), :return_flow, 100),
  ]
  explained(play(:month, moves, march(14, 13)), march(13, 13))
}

test "a slowed pump that clouded the water leads, ahead of leaving it slow for the storm" {
  stories = slowed_before_a_storm()
  expect lead(stories) == ("You lowered the return flow from 275 to 100 m³/h", "Mar 12, 18:00")
  expect stories[0].otherwise
    == "Replayed with the return flow at 275 m³/h, this spell doesn't begin until Mar 13, 22:00."
}

test "a replay's hour takes the place of its averages just when its first six hours are all it has" (
  seed: u16,
) {
  set_time_limit(120s)
  (shift, moves) = drawn(seed)
  run = play(shift, moves, shift.end())
  clear = plant.steady.gauges().cloudiness
  for day in days(run) {
    first = day.hours().first
    for story in explain(run, day) {
      (real, replayed) = (run.cloudiness(), story.cause.replay.cloudiness())
      [opening, whole] = [5, 23].map(hours => {
        part = Period { first, last: min(day.last(), first + hours) }
        (part.average(real) - part.average(replayed)) / (part.average(real) - clear)
      }) else panic("there are two")

      is_her_move =
        story.cause.suspect is :action(move) and move.slip is :moved(_) and move.hour >= handover
      is_due = is_her_move
        and story.cause.accomplice is none
        and day is :first(_)
        and opening >= 0.6
        and whole < 0.6
      match replayed[first..].find_where(reading => reading > 30.0) {
        some(delay) if is_due and delay >= 6 => expect story.otherwise.ends_with(
          ", this spell doesn't begin until {stamp(first + delay)}."
        )
        else => expect story.otherwise.contains(" averages ")
      }
    }
  }
}

// When the stories say that the layer began to spill.
fn spills(stories: [Story]) -> List<Text> {
  stories
    .flat_map(story => story.steps)
    .filter(step => step.words.contains("began to spill"))
    .map(step => stamp(step.hour))
}

test "a storm's story doesn't say that a layer which was spilling already began to" {
  // The two earlier ones are in Sam's stories, and of a spill that had long since stopped.
  expect spills(slowed_before_a_storm()) == ["Mar 13, 08:00", "Mar 8, 13:00", "Mar 8, 13:00"]
}

test "a later day's story doesn't say that a layer which was spilling already began to" {
  run = play(:month, [(handover, :return_flow, 50)], march(16, 0))
  stories = days(run).flat_map(day => explain(run, day))
  expect run.gauges_at(march(13, 16)).layer > 3.0 and not spills(stories).is_empty()
  expect not spills(stories).has("Mar 13, 17:00")
}

test "a spill is dated when it really began, and the layer isn't said to rise after it" (
  seed: u16,
) {
  set_time_limit(120s)
  run = restless(seed)
  for day in days(run) {
    for story in explain(run, day) {
      for i, step in story.steps {
        if not step.words.contains("began to spill") { continue }
        expect run.gauges_at(step.hour - 1).layer <= 3.0 < run.gauges_at(step.hour).layer
        expect not story.steps[i..].any(later => later.words.contains("had risen"))
      }
    }
  }
}
