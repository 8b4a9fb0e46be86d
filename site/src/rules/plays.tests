// Ways to play a shift, for the rules' tests.
import random
import ./calendar { Hour, march }
import ./controls { Change, Control, settings_at }
import ./run { Run }
import ./shifts { Shift, handover }

pub fn play(shift: Shift, moves: [(Hour, Control, Int)], until: Hour) -> Run {
  var run = Run(shift)
  for (hour, control, value) in moves {
    run.advance_to(hour)
    run.set(control, value)
  }

  run.advance_to(until)
  run
}

pub fn setting_before(run: Run, change: Change) -> Int {
  settings_at(run.changes, change.hour - 1).get(change.control)
}

// She sees the first storm through, and then spoils the sludge too late for the lab to say so.
pub fn spoiled_late() -> Run {
  moves: List<(Hour, Control, Int)> = [
    (march(9, 2), :return_flow, 600),
    (march(11, 12), :return_flow, 275),
    (march(11, 12), :removal, 40),
    (march(11, 12), :air, 35),
  ]

  play(:first_storm, moves, march(13, 8))
}

// She mends the month's air a day late, by when Sam's savings have bred filaments.
pub fn bulking(removal: Int, until: Hour) -> Run {
  hour = march(9, 8)
  play(:month, [(hour, :air, 65), (hour, :return_flow, 600), (hour, :removal, removal)], until)
}

// She slows the pump a day before the month's first storm. The water clouds on Mar 13, 13:00, three
// hours before that storm, and this is a day later.
pub fn slowed_before_a_storm() -> Run {
  moves: List<(Hour, Control, Int)> = [
    (handover, :air, 60),
    (handover, :removal, 12),
    (march(12, 18), :return_flow, 100),
  ]
  play(:month, moves, march(14, 13))
}

// A shift, and moves for it: an upset is answered, the answer is changed while it lasts, and a few
// other moves come before or soon after. A control's moves are too far apart to be one slow drag.
pub fn drawn(seed: Int) -> (Shift, List<(Hour, Control, Int)>) {
  var dice = random.new(seed)
  shift = Shift.all[dice.below(Shift.all.size)]
  upsets = shift.upsets().filter(upset => upset.start > handover)
  upset = upsets[dice.below(upsets.size)]
  remedy: Control = if upset.kind == :blower_failure { :air } else { :return_flow }

  // She mends most of what Sam left, or his spells would drown out hers.
  var moves: List<(Hour, Control, Int)> = [
    (handover, :air, 60),
    (handover, :removal, if shift == :stripped { 5 } else { 12 }),
    (upset.start - 2 + dice.below(5), remedy, remedy.most - remedy.step * dice.below(12)),
  ]

  for i in 0..5 {
    is_answer = i < 2
    control = if is_answer { remedy } else { Control.all[dice.below(Control.all.size)] }
    hour = if is_answer {
      upset.start + dice.below(upset.hours)
    } else {
      handover + dice.below(upset.end() + 24 - handover)
    }

    value =
      control.least + control.step * dice.below((control.most - control.least) / control.step + 1)
    if moves.all(other => other.1 != control or (other.0 - hour).abs() > 6) {
      moves.push((hour, control, value))
    }
  }

  (shift, moves.sorted_by(move => move.0))
}

// A shift that's played for a while with slow drags, swings, and settings between a slider's steps.
pub fn restless(seed: Int) -> Run {
  var dice = random.new(seed), run = Run(Shift.all[dice.below(Shift.all.size)])
  longest_wait = [3, 7, 20, 90][dice.below(4)]
  stop = min(run.shift.end(), handover + 48 + dice.below(300))
  while run.now() < stop {
    control = Control.all[dice.below(Control.all.size)]
    nudged = run.settings().get(control) + control.step * (dice.below(7) - 3)
    run.set(control, if dice.below(2) == 0 { nudged } else { dice.below(control.most + 1) })
    run.advance_to(min(stop, run.now() + dice.below(longest_wait)))
  }

  run
}

// A shift, and a few moves that are left standing for days, as makes for long spells. Half are of
// removal, and each is too far from the last to be part of one slow drag.
pub fn neglectful(seed: Int) -> (Shift, List<(Hour, Control, Int)>) {
  var dice = random.new(seed), hour = handover + dice.below(2) * dice.below(48)
  shift = [Shift.blower, Shift.stripped, Shift.stripped, Shift.month][dice.below(4)]
  var moves = List<(Hour, Control, Int)>()
  for _ in 0..dice.below(6) {
    control = [Control.air, Control.return_flow, Control.removal, Control.removal][dice.below(4)]
    is_sparing = control == :removal and dice.below(3) == 0
    moves.push((hour, control, dice.below(if is_sparing { 7 } else { control.most + 1 })))
    hour += 7 + dice.below(90)
  }

  (shift, moves)
}
