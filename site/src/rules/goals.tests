import ./advice
import ./calendar { march }
import ./plays { play }

test "every shift can be passed by taking the advice" {
  var run = Run(each(Shift.all))
  while not run.is_over() {
    for tip in advice.tips(run) { run.set(tip.control, tip.to) }

    run.advance_to(run.now() + 1)
  }

  expect of(run).all(goal => goal.is_met)
}

test "no shift can be passed by doing nothing, or by turning everything up" {
  shift = each(Shift.all)
  expect not of(play(shift, [], shift.end()))[0].is_met
  lavish = play(shift, [(handover, :air, 75), (handover, :return_flow, 700)], shift.end())
  expect not of(lavish)[2].is_met
}

test "Sam's cloudy hours aren't held against her" {
  expect of(Run(:stripped))[..3].map(goal => goal.standing) == ["0", "0", "0"]
}

test "a bad sample counts from when it's reported, and an extra one never does" {
  var run = play(:first_storm, [(handover, :air, 0)], march(8, 12))
  run.take_sample()
  run.advance_to(march(10, 9))
  expect of(run)[1].standing == "0" and of(run)[1].is_met
  run.advance_to(march(10, 10))
  expect of(run)[1].standing == "1" and not of(run)[1].is_met
  run.advance_to(march(10, 12))
  expect of(run)[1].standing == "1"
}
