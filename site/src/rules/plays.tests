// Ways to play a shift, for the rules' tests.
import ./calendar { Hour }
import ./controls { Control }
import ./run { Run }
import ./shifts { Shift }

pub fn play(shift: Shift, moves: [(Hour, Control, Int)], until: Hour) -> Run {
  var run = Run(shift)
  for (hour, control, value) in moves {
    run.advance_to(hour)
    run.set(control, value)
  }

  run.advance_to(until)
  run
}
