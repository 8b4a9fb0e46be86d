import random
import ./calendar { march }
import ./plays { play, setting_before }

test "however quickly the air is moved, a raise is tried just when both blowers work" (seed: u16) {
  var dice = random.new(seed), run = Run(:blower)
  failure = run.upsets[0]
  run.advance_to([failure.start, failure.end()][dice.below(2)] - 9)
  for _ in 0..6 {
    run.set(:air, run.settings().air + 5 * (dice.below(5) - 1))
    run.advance_to(run.now() + 1 + dice.below(5))
  }

  tried = actions_before(run, :day(:first(Period { first: run.now(), last: run.now() })))
  for change in run.changes {
    if change.value <= max(60, setting_before(run, change)) { continue }

    // A move takes in this change if the air only went up from the one to the other.
    is_tried = tried.any(move => {
      move.slip is :moved(_)
        and move.hour <= change.hour
        and move.actual >= change.value
        and run.changes.all(other => {
          not (move.hour <= other.hour <= change.hour) or other.value > setting_before(run, other)
        })
    })

    expect is_tried != failure.is_on(change.hour)
  }
}

test "removal that she raised as the sludge turned young is replayed no higher than it had been" {
  var run = play(:month, [(march(14, 0), :removal, 3)], march(14, 0))
  while run.gauges().age >= 5.0 { run.advance_to(run.now() + 1) }

  fell = run.now()
  run.set(:removal, 11)
  run.advance_to(fell + 48)
  day = Period { first: fell + 24, last: fell + 47 }
  tried = fair(actions_before(run, :day(:later(day))), run, day.last)
    .filter(action => action.slip == :fell_young)
  expect tried.map(action => (action.hour, action.actual, action.instead)) == [(fell, 11, 3)]
}
