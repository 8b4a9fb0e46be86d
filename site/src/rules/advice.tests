import ./calendar { Hour, march }
import ./goals
import ./plays { bulking, play }
import ./shifts { Shift, handover }

fn instructions(run: Run) -> List<Text> { tips(run).map(tip => tip.instruction()) }

fn about_removal(given: [Tip]) -> List<(Reason, Int)> {
  given.filter(tip => tip.control == :removal).map(tip => (tip.reason, tip.to))
}

// Goes on to an hour, and expects the same advice about removal at each one before it.
fn expect_until(edit run: Run, hour: Hour, expected: [(Reason, Int)]) {
  while run.now() < hour {
    expect about_removal(tips(run)) == expected
    run.advance_to(run.now() + 1)
  }
}

test "a steady plant needs no advice at any hour of the day" {
  var run = Run(:blower)
  for _ in 0..24 {
    run.advance_to(run.now() + 1)
    expect tips(run) == []
  }
}

test "the air goes up while a blower is out, and back down after its repair" {
  var run = Run(:blower)
  run.advance_to(march(9, 13))
  expect instructions(run) == ["Raise the air to 100%"]
  run.set(:air, 100)
  expect instructions(run) == []
  run.advance_to(march(13, 1))
  expect instructions(run) == ["Lower the air to 60%"]
}

test "the return flow goes up for a storm, and back down after it" {
  var run = Run(:first_storm)
  run.advance_to(march(9, 2))
  expect instructions(run) == ["Raise the return flow to 600 m³/h"]
  run.set(:return_flow, 600)
  run.advance_to(march(11, 12))
  expect instructions(run) == ["Lower the return flow to 275 m³/h"]
}

test "a tip that has been taken isn't repeated before the gauges can answer" {
  var run = Run(:month)
  expect instructions(run) == [
    "Raise the air to 60%",
    "Raise the return flow to 425 m³/h",
    "Raise sludge removal to 12% a day",
  ]
  for tip in tips(run) { run.set(tip.control, tip.to) }

  expect instructions(run) == []
}

test "heavy removal is warned of before the age has fallen, and after" {
  var run = Run(:blower)
  run.set(:removal, 30)
  expect instructions(run) == ["Lower sludge removal to 12% a day"]
  expect instructions(Run(:stripped)).has("Lower sludge removal to 5% a day")
}

test "young sludge is kept even when the tank is overflowing with it" {
  gauges = Gauges { ..plant.steady.gauges(), layer: 4.0, age: 4.99 }
  settings = Settings { removal: 0, return_flow: 900 }
  crowded = Situation {
    gauges,
    settings,
    felt: settings,
    stock: usual_stock * 2,
    is_blower_out: false,
    is_storm_near: false,
    bulkiness: [],
  }

  expect crowded.tips() == []
  on_target = Situation { ..crowded, gauges: Gauges { ..gauges, age: 5.0 } }
  expect on_target.tips() == [Tip { control: :removal, from: 0, to: 16, reason: :piling_up }]
}

test "spare oxygen is trimmed a step at a time, but not before a storm" {
  (shift, is_trimmed) = each((Shift.blower, true), (Shift.first_storm, false))
  var run = Run(shift)
  run.set(:air, 75)
  run.advance_to(march(9, 3))
  expect run.gauges().oxygen > 3.5
  expect tips(run).has(Tip { control: :air, from: 75, to: 70, reason: :wasting_air }) == is_trimmed
}

test "the return flow has to be felt too, even by a young sludge, but removal doesn't" {
  var run = Run(:stripped)
  run.set(:removal, 5)
  expect outlook(run) == :young
  run.set(:return_flow, 250)
  expect outlook(run) == :unfelt
  run.advance_to(run.now() + 1)
  expect outlook(run) == :young
}

test "while it's bulky, too little removal and too much are both brought to 15%" {
  var run = bulking(removal: 12, until: march(12, 10))
  run.set(:removal, 14)
  expect about_removal(tips(run)) == [(:bulky, 15)]
  run.set(:removal, 15)
  expect about_removal(tips(run)) == []
  run.set(:removal, each(16, 25))
  expect about_removal(tips(run)) == [(:stripping, 15)]
}

test "wasting out takes the place of the raise to 12%" {
  var run = bulking(removal: 6, until: march(12, 9))
  expect about_removal(tips(run)) == [(:piling_up, 12)]
  run.advance_to(march(12, 10))
  expect about_removal(tips(run)) == [(:bulky, 15)]
}

test "the raise to 16% still comes first" {
  moves: List<(Hour, Control, Int)> = [
    (handover, :removal, 0),
    (handover, :return_flow, 900),
    (march(9, 8), :air, 70),
  ]
  var run = play(:month, moves, march(12, 10))
  expect run.reported(:bulkiness).last()?.value == 1763
  expect_until(edit run, march(13, 22), [(:piling_up, 16)])
  expect about_removal(tips(run)) == [(:bulky, 15)]
}

test "a bulky sludge isn't wasted out of a plant that's short of it, or once it's young" {
  var run = play(:blower, [], march(14, 10))
  expect run.reported(:bulkiness).last()?.value == 1906
  expect run.gauges().age > 5.0 and run.stock() < usual_stock
  expect about_removal(tips(run)) == []
  run.set(:removal, 25)
  expect about_removal(tips(run)) == [(:stripping, 12)]
  run.set(:removal, 12)
  run.advance_to(march(15, 10))
  expect about_removal(tips(run)) == [(:too_young, 5)]
}

test "15% is held until a sample settles well again" {
  var run = bulking(removal: 12, until: march(12, 10))
  run.set(:removal, 15)
  expect_until(edit run, march(14, 10), [])
  expect about_removal(tips(run)) == [(:settles_again, 12)]
  run.set(:removal, each(12, 14))
  expect about_removal(tips(run)) == []
}

test "15% is left alone if the sludge was never bulky" {
  var run = play(:first_storm, [(handover, :removal, 15)], handover)
  expect_until(edit run, run.shift.end(), [])
  expect about_removal(tips(run)) == []
  expect run.reported(:bulkiness).all(point => point.value <= 1500)
}

test "taking the advice a day and a half late, she wastes the sludge out for four days" {
  var run = play(:month, [], march(9, 20)), taken = List<(Hour, Int)>()
  while not run.is_over() {
    for tip in tips(run) {
      run.set(tip.control, tip.to)
      if tip.control == :removal { taken.push((run.now(), tip.to)) }
    }

    run.advance_to(run.now() + 1)
  }

  expect taken == [(march(12, 10), 15), (march(16, 10), 12)]
  expect goals.of(run)[0].standing == "34"
}
