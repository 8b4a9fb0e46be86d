import random

fn air(steps: [(Hour, Int)]) -> List<Change> {
  steps.map(((hour, value)) => Change { hour, control: :air, value })
}

fn removal(steps: [(Hour, Int)]) -> List<Change> {
  steps.map(((hour, value)) => Change { hour, control: :removal, value })
}

fn outline(actions: [Action]) -> List<(Int, Int, Int, Int)> {
  actions.map(action => (Int(action.hour), Int(action.until), action.actual, action.instead))
}

// A move lasts until its control is brought back.

test "a slow drag is one move, and going back to the usual setting isn't one" {
  changes = air([(10, 55), (11, 45), (13, 30), (40, 60)])
  drag = Drag { first: 10, last: 13, from: 60, to: 30 }
  expect moves(changes, :air, 99)
    == [Action { slip: :moved(drag), control: :air, hour: 10, until: 40, actual: 30, instead: 60 }]
  expect moves(changes, :removal, 99) == [] and moves(changes, :air, 10) == []
}

test "a move that's partly taken back still stands, and a later one is a move of its own" {
  expect outline(moves(air([(10, 20), (11, 50), (50, 35)]), :air, 99))
    == [(10, 99, 20, 60), (50, 99, 35, 50)]
}

test "a swing past the usual setting is compared with the usual one" {
  expect outline(moves(air([(10, 100), (30, 20)]), :air, 99))
    == [(10, 30, 100, 60), (30, 99, 20, 60)]
}

test "a move is replayed until the hour when it's really brought back, by whatever steps" (
  seed: u16,
) {
  var dice = random.new(seed), changes = List<Change>(), hour = handover
  control = Control.all[dice.below(3)]
  for _ in 0..8 {
    value = control.least + (control.most - control.least) * dice.below(11) / 10
    if value != settings_at(changes, hour).get(control) {
      changes.push(Change { hour, control, value })
    }

    hour += 1 + dice.below(8)
  }

  young = changes.map(change => change.hour).filter(_ => dice.below(2) == 0)
  for move in moves(changes, control, hour, young: young) {
    var has_peaked = false, back = hour
    for now in move.hour..hour {
      setting = settings_at(changes, now).get(control)
      is_spared = control == :removal and move.actual > move.instead and setting <= 5
      is_astray = (setting - move.instead).sign() == (move.actual - move.instead).sign()
      if has_peaked and (is_spared or not is_astray) { back = min(back, now) }
      has_peaked = has_peaked or setting == move.actual
    }

    expect move.until == back
  }
}

// An easing, and a move that's undone alone, each end in their own way.

test "an easing is only what was lowered during the upset, and its replay ends with a repair" {
  failures = [Upset { kind: :blower_failure, start: 10, hours: 40 }]
  changes = air([(2, 100), (8, 90), (10, 80), (12, 70), (20, 95), (48, 75), (50, 60)])
  expect outline(easings(changes, failures, 99)) == [(10, 20, 70, 90), (48, 50, 75, 95)]
  expect easings(changes, failures, 10) == []
  expect easings(changes, [Upset { ..failures[0], kind: :storm(900) }], 99) == []
}

test "a move that's undone alone lasts until the next, and isn't held at the usual setting" {
  changes = air([(10, 100), (30, 50), (32, 20), (50, 30)])
  expect outline([moves(changes, :air, 99)[1].alone(changes, [], 99)]) == [(30, 50, 20, 100)]
}

// A hasty raise is a move.

test "a raise of removal past 5% is a move if the sludge is young, until it's back or at 5%" {
  changes = removal([(10, 0), (20, 5), (30, 6), (40, 12), (50, 6), (60, 2), (70, 9), (80, 5)])
  raises = moves(changes, :removal, 99, young: [20, 30, 40, 50, 60, 70, 80])
    .filter(move => not move.was_too_low())
  expect outline(raises) == [(30, 60, 6, 5), (40, 50, 12, 6), (70, 80, 9, 2)]
  expect moves(changes, :removal, 99, young: [29, 31]).all(move => move.was_too_low())
  expect moves(air([(10, 20), (30, 60)]), :air, 99, young: [10, 30]).size == 1
}

test "a hasty raise isn't over when it only comes back to the usual setting" {
  changes = removal([(10, 5), (30, 20), (31, 12)])
  expect outline(moves(changes, :removal, 99, young: [30])[1..]) == [(30, 99, 20, 5)]
  expect outline(moves(changes, :removal, 99)[1..]) == [(30, 31, 20, 12)]
}

test "hasty raises make a habit of removing too much, even below the usual setting" {
  changes = removal([(10, 5), (20, 10), (30, 5), (40, 9)])
  found = habits(moves(changes, :removal, 99, young: [20, 40]), 99)
  expect outline(found.filter(habit => habit.hour == 20)) == [(20, 99, 10, 5)]
}

// A control can be left as it was.

test "an upset that was answered leaves no oversight" {
  failure = Upset { kind: :blower_failure, start: 10, hours: 20 }
  expect outline(oversights([], failure, 99)) == [(10, 30, 60, 100)]
  expect outline(oversights(air([(10, 100)]), failure, 99)) == [(30, 99, 100, 60)]
  expect oversights(air([(10, 100), (30, 60)]), failure, 99) == []
}

test "a young sludge that isn't spared counts from the handover or its fall, until it's spared" {
  is_young = List.filled(180, true) + List.filled(20, false) + List.filled(30, true)
  readings =
    is_young.map(young => Gauges { ..plant.steady.gauges(), age: if young { 4.99 } else { 5.0 } })
  changes = [(9, 35), (177, 6), (178, 5), (190, 6), (210, 0), (220, 30)].map(
    ((hour, value)) => Change { hour, control: :removal, value }
  )
  expect outline(failures_to_spare(changes, readings, 230)) == [(176, 178, 35, 5), (200, 210, 6, 5)]
  expect outline(failures_to_spare(changes, readings, 200)) == [(176, 178, 35, 5)]
  expect failures_to_spare([Change { hour: 176, control: :removal, value: 5 }], readings, 230) == []
}

// An action can be undone.

test "undoing an action changes its own control, for just its own hours" {
  changes = air([(5, 50), (12, 70)]) + [Change { hour: 15, control: :removal, value: 3 }]
  undone = Action {
    slip: :blower_failed,
    control: :air,
    hour: 10,
    until: 20,
    actual: 50,
    instead: 100,
  }.undone(changes)

  expect [9, 10, 19, 20].map(hour => settings_at(undone, hour).air) == [50, 100, 100, 70]
  expect settings_at(undone, 15).removal == 3
}
