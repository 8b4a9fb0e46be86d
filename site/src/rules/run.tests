import ./calendar { march }

test "a run starts at the handover, with a week of samples, and stops at the shift's end" {
  var run = Run(:first_storm)
  expect run.now() == 176 and not run.is_over() and run.power_since_handover() == 0.0
  expect run.samples.map(sample => sample.taken) == [10, 34, 58, 82, 106, 130, 154]

  run.advance_to(9999)
  run.set(:air, 0)
  expect run.now() == march(13, 8) and run.is_over() and run.settings() == Settings {}

  // The blowers draw 90 kW and the pump 22, for 120 hours.
  expect run.power_since_handover().is_near(13_440.0, 0.01)
}

test "a setting that's put back within the hour leaves no record" {
  var run = Run(:blower)
  run.set(:air, 30)
  run.set(:air, 500)
  expect run.changes == [Change { hour: handover, control: :air, value: 100 }]
  run.set(:air, 60)
  expect run.changes == []
}

test "an hour has at most one sample" {
  var run = Run(:blower)
  run.take_sample()
  run.take_sample()
  run.advance_to(march(8, 10))
  run.take_sample()
  expect run.samples[6..].map(sample => sample.taken) == [154, 176, 178]
}

test "a storm is known a day ahead, and a failure only when it happens" {
  var run = Run(:blower)
  for (hour, known) in [
    (march(9, 12), 0), (march(9, 13), 1), (march(16, 19), 1), (march(16, 20), 2),
  ] {
    run.advance_to(hour)
    expect run.known_upsets().size == known
  }
}

test "a rewind leaves the run as if the later hours had never been played" {
  var run = Run(:first_storm)
  run.set(:removal, 20)
  run.advance_to(200)
  before = copy run
  run.set(:air, 10)
  run.advance_to(260)
  run.rewind(200)
  expect run == before
  run.rewind(3)
  expect run == Run(:first_storm)
}

test "a replay gives what playing those changes would have" {
  var careless = Run(:first_storm), careful = Run(:first_storm)
  careful.advance_to(210)
  careful.set(:return_flow, 600)
  careless.advance_to(250)
  careful.advance_to(250)
  expect careless.replay(careful.changes, careless.upsets, 210, 250) == careful.trace()
  expect careless.trace() != careful.trace()
}

test "a retest gives what the lab would have reported by now, and no more" {
  assay = each(Assay.all)
  var careless = Run(:first_storm), careful = Run(:first_storm)
  careless.set(:air, 30)
  careless.take_sample()
  careful.take_sample()
  for hour in [223, 224, 247, 248, 295, 296] {
    careless.advance_to(hour)
    careful.advance_to(hour)
    expect careless.retest(assay, careful.changes, careless.upsets, handover, 202)
      == careful.reported(assay).filter(point => handover <= point.taken <= 202)
  }
}

test "the weights that a run gives out are those of its plant now" {
  var run = Run(:stripped)
  run.advance_to(200)
  solids = run.history[200].solids
  expect run.aerating() == solids.aerating.total() and solids.settling.total() > 0
  expect run.stock() == solids.aerating.total() + solids.settling.total()
}

test "at any extreme of the controls, the longest shift comes nowhere near filling the account" {
  var run = Run(:month)
  for control in Control.all { run.set(control, each(control.least, control.most)) }

  run.advance_to(run.shift.end())
  solids = run.solids()
  expect (solids.opening + solids.arrived + solids.grown) * 10_000 < sludge.most_grams
}

test "waiting for the lab brings in even the last hour's sample, and leaves the plant alone" {
  var run = Run(:first_storm)
  run.advance_to(march(13, 7))
  run.take_sample()
  run.wait_for_lab()
  expect not run.has_waited and run.clock() == march(13, 7)

  run.advance_to(march(13, 8))
  before = copy run
  expect run.still_in_lab() == 13
  for _ in 0..2 { run.wait_for_lab() }

  run.advance_to(march(20, 0))
  run.take_sample()
  run.set(:air, 0)
  expect run.clock() == march(18, 8) and run.still_in_lab() == 0
  expect run == Run { ..before, has_waited: true }
  expect run.reported(:waste).map(point => point.taken) == before.sampled()

  run.rewind(march(13, 7))
  expect run.clock() == march(13, 7) and run.still_in_lab() == 13
}
