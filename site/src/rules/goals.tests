import ./advice
import ./calendar { march }
import ./controls { settings_at }
import ./lab { Sample }
import ./plant
import ./plays { play, restless }
import ./upsets { conditions_at }

test "every shift can be passed by taking the advice" {
  var run = Run(each(Shift.all))
  while not run.is_over() {
    for tip in advice.tips(run) { run.set(tip.control, tip.to) }

    run.advance_to(run.now() + 1)
  }

  run.wait_for_lab()
  expect of(run).all(goal => goal.is_met)
  expect of(run)[1].standing == (if run.shift == :stripped { "5" } else { "0" })
}

test "no shift can be passed by doing nothing, or by turning everything up" {
  shift = each(Shift.all)
  expect not of(play(shift, [], shift.end()))[0].is_met
  lavish = play(shift, [(handover, :air, 75), (handover, :return_flow, 700)], shift.end())
  expect not of(lavish)[2].is_met
}

test "Sam's cloudy hours aren't held against her" {
  expect of(Run(:stripped))[..3].map(goal => goal.standing) == ["0", "0", "0"]
}

test "a bad sample counts from when it's reported, and an extra one never does" {
  var run = play(:first_storm, [(handover, :air, 0)], march(8, 12))
  run.take_sample()
  run.advance_to(march(10, 9))
  expect of(run)[1].standing == "0" and of(run)[1].is_met
  run.advance_to(march(10, 10))
  expect of(run)[1].standing == "1" and not of(run)[1].is_met
  run.advance_to(march(10, 12))
  expect of(run)[1].standing == "1"
}

test "the last results count, and move no other goal" {
  var run = play(:blower, [], march(9, 19))
  if each(false, true) { run.take_sample() }
  run.advance_to(march(22, 8))
  before = of(run)
  run.wait_for_lab()
  expect before[1].standing == "17" and of(run)[1].standing == "19"
  expect [0, 2, 3].all(i => of(run)[i] == before[i])
}

test "the verdict counts what a fresh plant's water fails at 10:00 on each of her days" (
  seed: u16,
) {
  set_time_limit(120s)
  var run = restless(seed)
  run.take_sample()
  run.advance_to(run.shift.end())
  run.wait_for_lab()

  var twin = plant.steady, failed = 0
  for hour in 0..run.shift.end() {
    if hour > handover and hour % 24 == 10 {
      line = Sample(twin, hour).line(9999)
      failed += [(line.ammonia, 40), (line.bulkiness, 1500), (line.waste, 120)].count(
        ((found, limit)) => (found else panic("not due")) > limit
      )
    }

    twin.run_hour(settings_at(run.changes, hour), conditions_at(run.upsets, hour))
  }

  expect of(run)[1].standing == "{failed}"
}
