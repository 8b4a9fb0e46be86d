import ./controls { Control }

type Step = wait(u8) | set(Control, u8) | sample | rewind(u8) | finish | wait_for_lab

test "a run resumes exactly as it was left" (steps: List<Step>) {
  var run = Run(:first_storm)
  for step in steps {
    match step {
      :wait(hours) => run.advance_to(run.now() + hours % 30)
      :set(control, value) => run.set(control, value)
      :sample => run.take_sample()
      :rewind(hours) => run.rewind(handover + hours % 60)
      :finish => run.advance_to(run.shift.end())
      :wait_for_lab => run.wait_for_lab()
    }
  }

  expect json.decode<Bookmark>(json.encode(of(run))).resume() == run
}

test "a bookmark that was written by hand still gives a possible run" {
  changes = [
    Change { hour: 3, control: :air, value: 0 },
    Change { hour: 180, control: :removal, value: -5 },
  ]
  run = Bookmark { now: Int.max_value(), changes, extra_samples: [9999] }.resume()
  expect run.is_over() and run.settings() == controls.Settings { removal: 0 }
  expect Bookmark { now: 0, changes }.resume() == Run(:first_storm)
}

test "a saved setting between a slider's steps is played as it was saved" {
  changes = [Change { hour: 180, control: :air, value: 49 }]
  saved = Bookmark { now: 200, changes }
  expect saved.resume().gauges().air == 49.0 and of(saved.resume()) == saved
}

test "any save gives a run that can be saved and resumed again" (
  shift: Shift,
  now: u16,
  moves: List<(u8, Control, Int)>,
  samples: List<u8>,
  has_waited: Bool,
) {
  // These hours fall on both sides of the handover, in no order.
  changes = moves.map(((hour, control, value)) => Change { hour: 150 + Int(hour), control, value })
  extra_samples: List<Hour> = samples.map(hour => 150 + Int(hour))
  saved = Bookmark { shift, now: 150 + Int(now), changes, extra_samples, has_waited }
  run = saved.resume()
  expect run.clock() == saved.hour() and run.has_waited == (has_waited and run.is_over())
  expect handover <= run.now() <= shift.end() and of(run).resume() == run
  expect run.changes.all(change => change.control.least <= change.value <= change.control.most)
}

test "a save from before there was a wait opens before it" {
  text = `{"shift": "first_storm", "now": 296, "changes": [], "extra_samples": [200]}`
  run = json.decode<Bookmark>(text).resume()
  expect run.is_over() and not run.has_waited and run.clock() == 296
}
