import random
import ./actions { Action }
import ./calendar { Hour, march }
import ./controls { Change, Control, Settings, settings_at }
import ./lab { Assay, Sample }
import ./periods { Period }
import ./plant { Gauges }
import ./plays { bulking, drawn, neglectful, play, restless, spoiled_late }
import ./readbacks { in_brief }
import ./shifts { Shift, handover }
import ./upsets { conditions_at }

fn failure_at(run: Run, assay: Assay, taken: Hour) -> Failure {
  streaks.to_explain(run).first_where(found => (found.assay, found.point.taken) == (assay, taken))
    else panic("that result isn't explained")
}

// A failure's value, and then each cause in a few words, with the value of its replay.
fn blamed(run: Run, assay: Assay, taken: Hour) -> List<Text> {
  failure = failure_at(run, assay, taken)
  [lab.show(failure.point.value)]
    + of(run, failure).map(cause => "{in_brief(cause.suspect)}: {lab.show(cause.value)}")
}

// A failure is explained once it's reported, by what came before its sample.

test "late results are explained once they're in" {
  var run = spoiled_late()
  expect streaks.to_explain(run) == []
  run.wait_for_lab()
  expect streaks.to_explain(run).size == 3
  expect Assay.all.map(assay => blamed(run, assay, march(12, 10))) == [
    ["9.4", "air 35 on Mar 11, 12:00: 2.8"],
    ["152.0", "air 35 on Mar 11, 12:00: 91.8", "removal 40 on Mar 11, 12:00: 145.8"],
    ["15.2", "air 35 on Mar 11, 12:00: 8.6"],
  ]
}

test "a lab explanation doesn't change with what she does after the sample" (seed: u16) {
  set_time_limit(120s)
  (shift, moves) = drawn(seed)
  run = play(shift, moves, shift.end())
  failure = streaks.to_explain(run).last() else return
  untouched = play(shift, moves.filter(move => move.0 < failure.point.taken), shift.end())
  outline = [run, untouched].map(
    played => of(played, failure).map(cause => (cause.suspect.hour(), cause.results))
  )
  expect outline[0] == outline[1]
}

// Its suspects are those of a later day.

test "going back to the usual removal too soon is a cause in the lab too" {
  run = play(:stripped, [(handover, :removal, 5), (march(9, 8), :removal, 12)], march(15, 0))
  expect blamed(run, :ammonia, march(12, 10))
    == ["4.2", "removal 12 on Mar 9, 08:00: 3.2", "removal 35 on Mar 2, 09:00: 1.8"]
}

test "a cut that's put right in steps keeps the blame for a lab failure" {
  moves: List<(Hour, Control, Int)> = [
    (march(9, 2), :return_flow, 600),
    (march(9, 2), :air, 10),
    (march(9, 3), :air, 20),
    (march(9, 9), :air, 60),
  ]
  expect blamed(play(:first_storm, moves, march(11, 10)), :ammonia, march(9, 10))
    == ["11.7", "air 10 on Mar 9, 02:00: 1.9"]
}

// The setting that met an upset is excused only if it would have passed the test too.

test "an extra sample is explained, and turning the air up afterward doesn't excuse her" {
  var run = play(:blower, [], march(9, 19))
  run.take_sample()
  run.advance_to(march(11, 19))
  told = blamed(run, :ammonia, march(9, 19))
  expect told[..2] == ["10.2", "air 60 on Mar 9, 13:00: 3.6"]
  expect run.gauges_at(march(9, 19)).cloudiness <= 30.0

  run.set(:air, 100)
  expect blamed(run, :ammonia, march(9, 19)) == told
}

test "she isn't blamed for meeting a blower failure with air that would have passed" {
  run = play(:blower, [(march(9, 13), :air, 95), (march(10, 13), :air, 40)], march(14, 0))
  tried = suspects.lineup(run, :sample(:ammonia, march(11, 10)))
  expect not tried.any(suspect => suspect is :action(action) and action.slip == :blower_failed)
}

test "she's blamed for meeting a blower failure with air that would only have kept the water clear" {
  var run = play(:blower, [(march(9, 18), :air, 100)], march(9, 19))
  run.take_sample()
  run.advance_to(march(11, 19))
  expect play(:blower, [], march(9, 19)).gauges().cloudiness <= 30.0
  expect blamed(run, :ammonia, march(9, 19))[1] == "air 60 on Mar 9, 13:00: 3.6"
}

// A move of hers ends when she outdoes it.

test "a tip that she took isn't blamed for the far larger raise that she made later" {
  var run = bulking(12, march(12, 10))
  run.set(:removal, 15)
  run.advance_to(march(14, 10))
  run.set(:removal, 35)
  run.advance_to(march(20, 10))
  told = blamed(run, :ammonia, march(18, 10))
  expect told[..2] == ["4.3", "removal 35 on Mar 14, 10:00: 1.9"]
  expect not told.any(cause => cause.starts_with("removal 15"))
}

test "of two cuts, the first is blamed only if it's the larger" {
  (first, later, taken, real, cause) = each(
    (55, march(9, 20), march(10, 10), "7.2", "air 20 on Mar 9, 20:00: 1.7"),
    (25, march(8, 22), march(11, 10), "12.8", "air 25 on Mar 8, 08:00: 2.0"),
  )
  moves: List<(Hour, Control, Int)> = [
    (handover, :air, first),
    (march(9, 2), :return_flow, 600),
    (later, :air, 20),
  ]
  var run = play(:first_storm, moves.sorted_by(move => move.0), march(13, 8))
  run.wait_for_lab()
  expect blamed(run, :ammonia, taken) == [real, cause]
}

test "a nudge is never blamed for a result that would have been as bad without it" (seed: u16) {
  set_time_limit(120s)
  var dice = random.new(seed)
  (control, stride) =
    [(Control.air, -5), (Control.return_flow, -25), (Control.removal, 3)][dice.below(3)]
  usual = Settings {}.get(control)
  nudge = (handover + dice.below(24), control, usual + stride)
  mistake = (nudge.0 + 7 + dice.below(24), control, usual + stride * (5 + dice.below(5)))
  run = play(:first_storm, [nudge, mistake], march(13, 8))
  otherwise = play(:first_storm, [mistake], march(13, 8))
  for failure in streaks.to_explain(run) {
    (assay, real) = (failure.assay, failure.point)
    is_as_bad = otherwise.reported(assay).any(
      point => point.taken == real.taken and point.value > max(assay.limit, real.value * 4 / 5)
    )
    is_blamed = of(run, failure).any(
      cause => cause.suspect is :action(move)
        and move.slip is :moved(drag)
        and drag.from == usual
        and move.hour == nudge.0
    )
    expect not (is_as_bad and is_blamed)
  }
}

// A control's moves, each with its first hour and how far it went, up or down.
fn strides(run: Run, control: Control) -> List<(Hour, Int)> {
  var found = List<(Hour, Int)>(), latest = 0
  for hour in handover..run.now() {
    stride =
      settings_at(run.changes, hour).get(control) - settings_at(run.changes, hour - 1).get(control)
    if stride == 0 { continue }
    is_split = control == :air
      and conditions_at(run.upsets, hour).is_blower_out
        != conditions_at(run.upsets, latest).is_blower_out
    if found.last()?.1.sign() == stride.sign() and hour - latest <= 6 and not is_split {
      found[found.size - 1].1 += stride
    } else {
      found.push((hour, stride))
    }

    latest = hour
  }

  found
}

fn moves_and_habits(lineup: [Suspect]) -> List<Action> {
  lineup
    .filter_map(suspect => if suspect is :action(action) { action } else { none })
    .filter(action => action.slip is :moved(_) | :habit)
    .sorted_by(action => (action.hour, action.slip == :habit, action.actual, action.instead))
}

test "only a move of hers ends sooner in the lab, at her next that goes as far that way" (
  seed: u16,
) {
  set_time_limit(120s)
  var dice = random.new(seed), run = Run(Shift.all[dice.below(Shift.all.size)])
  control = Control.all[dice.below(3)]
  for _ in 0..8 {
    run.set(control, run.settings().get(control) + control.step * (dice.below(7) - 3))
    run.advance_to(run.now() + 1 + dice.below(14))
  }

  hour = Period { first: run.now(), last: run.now() }
  expected = moves_and_habits(suspects.lineup(run, :day(:later(hour)))).map(action => {
    :moved(drag) = action.slip else return action
    size = action.actual - drag.from
    next = strides(run, action.control).first_where(
      ((began, stride)) => began > action.hour
        and stride.sign() == size.sign()
        and stride.abs() >= size.abs()
    )
    if action.hour < handover { return action }
    Action { ..action, until: min(action.until, next?.0 else action.until) }
  })

  expect moves_and_habits(suspects.lineup(run, :sample(:ammonia, run.now()))) == expected
}

// Which causes are named, and in what order.

test "what she left undone comes ahead of an upset, though undoing that does more" {
  run = play(:blower, [], march(22, 8))
  expect blamed(run, :ammonia, march(10, 10))
    == ["13.1", "air 60 on Mar 9, 13:00: 2.5", "Blower failure: 1.9"]
  expect blamed(run, :ammonia, march(19, 10)) == [
    "4.9",
    "air 60 on Mar 9, 13:00: 2.5",
    "return_flow 275 on Mar 17, 20:00: 3.1",
    "Blower failure: 2.2",
  ]
}

test "she comes ahead of Sam only once her replay passes" {
  run = play(:stripped, [], march(14, 10))
  (sams, hers) = ("removal 35 on Mar 2, 09:00", "removal 35 on Mar 8, 08:00")
  expect blamed(run, :ammonia, march(6, 10)) == ["4.6", "{sams}: 1.9"]
  expect blamed(run, :ammonia, march(9, 10)) == ["8.5", "{sams}: 1.9", "{hers}: 5.8"]
  expect blamed(run, :ammonia, march(12, 10)) == ["14.1", "{hers}: 3.2", "{sams}: 1.9"]
}

// Plays a fresh plant without the suspect, and tests its water at each sample up to the failure's.
// Gives its readings too.
fn afresh(run: Run, failure: Failure, suspect: Suspect) -> (List<Point>, List<Gauges>) {
  troubles = run.upsets.filter(upset => suspect != :upset(upset))
  var twin = plant.steady, bottles = List<Sample>(), readings = List<Gauges>()
  for hour in 0..=failure.point.taken {
    readings.push(twin.gauges())
    if hour >= suspect.hour() and run.sampled().has(hour) { bottles.push(Sample(twin, hour)) }
    real = settings_at(run.changes, hour)
    var settings = copy real
    if suspect is :action(action) and action.hour <= hour < action.until {
      side = (real.get(action.control) - action.instead).sign()
      if side == (action.actual - action.instead).sign() {
        settings.set(action.control, action.instead)
      }
    }

    // No replay removes more of a young sludge than was really removed.
    if hour < failure.point.taken and run.gauges_at(hour).age < 5.0 {
      expect settings.removal <= real.removal
    }

    twin.run_hour(settings, conditions_at(troubles, hour))
  }

  (lab.reported(bottles, failure.assay, 9999), readings)
}

// README.md's rule, followed slowly: the best that's left is named, and those like it are struck.
fn modeled(run: Run, failure: Failure) -> List<Cause> {
  (taken, limit) = (failure.point.taken, failure.assay.limit)
  var left = List<(List<Int>, Text, Cause)>()
  for suspect in suspects.lineup(run, :sample(failure.assay, taken)) {
    var (person, kind, group) = (2, 1, "upset at {suspect.hour()}")
    if suspect is :action(action) {
      if action.control == :return_flow and action.actual > action.instead { continue }
      person = if action.hour >= 176 { 0 } else { 1 }
      kind = if action.slip is :moved(_) { 0 } else { 1 }
      group = "{person} {action.control.name}"
    }

    (results, readings) = afresh(run, failure, suspect)
    value = results[results.size - 1].value
    if value <= limit or F64(value) / F64(failure.point.value) <= 0.8 {
      order: List<Int> = [if value <= limit { 0 } else { 1 }, person, kind, value, -suspect.hour()]
      replay = Replay { origin: suspect.hour(), readings }
      left.push((order, group, Cause { suspect, value, results, replay }))
    }
  }

  var named = List<Cause>()
  for _ in 0..3 {
    (_, group, best) = copy (left.min_by(entry => entry.0) else break)
    named.push(best)
    left.retain(entry => entry.1 != group)
  }

  named
}

// A shift that's over and waited for, and one of its failures.
fn drawn_failure(seed: u16) -> (Run, Failure)? {
  (shift, moves) = if seed % 3 == 0 { drawn(seed) } else { neglectful(seed) }
  var run = if seed % 3 == 2 { restless(seed) } else { play(shift, moves, march(11, 19)) }
  run.take_sample()
  run.advance_to(run.shift.end())
  run.wait_for_lab()
  all = streaks.to_explain(run)
  if all.is_empty() { none } else { (run, all[seed % all.size]) }
}

test "a lab failure's causes, and their order, are those that fresh plants give" (seed: u16) {
  set_time_limit(120s)
  (run, failure) = drawn_failure(seed) else return
  expect of(run, failure) == modeled(run, failure)
}
