// Plays the plant again without a suspect, for every kind of explanation.
import ./calendar { Hour }
import ./controls { Change }
import ./lab { Assay, Point }
import ./plant { Gauges }
import ./run { Run }
import ./suspects { Suspect }
import ./upsets { Upset }

// What the charts draw for a cause: its hour, and the readings without it, at every hour up to the
// last that's explained.
pub data Replay { origin: Hour, readings: List<Gauges> }

pub fn Replay.cloudiness(self) -> List<F64> { @readings.map(gauges => gauges.cloudiness) }

// An accomplice is undone as well.
pub fn without(run: Run, suspect: Suspect, end: Hour, accomplice: Suspect? = none) -> Replay {
  proved require end <= run.now()
  claim result.origin == suspect.hour() and result.readings.size == end + 1

  var history = History(run, end)
  history.undo(suspect)
  if accomplice is some(other) { history.undo(other) }
  Replay {
    origin: suspect.hour(),
    readings: run.replay(history.changes, history.upsets, history.from, end),
  }
}

// What a test would have found in each sample from the suspect's hour to `end`.
pub fn results_without(run: Run, suspect: Suspect, end: Hour, assay: Assay) -> List<Point> {
  proved require end <= run.now()

  var history = History(run, end)
  history.undo(suspect)
  run.retest(assay, history.changes, history.upsets, history.from, end)
}

// A shift's changes and upsets as they might have been. Before `from`, they're the real ones.
type History { changes: List<Change>, upsets: List<Upset>, from: Hour }

fn History.new(run: Run, end: Hour) -> History {
  History { changes: run.changes, upsets: run.upsets, from: end }
}

fn History.undo(edit self, suspect: Suspect) {
  @from = min(@from, suspect.hour())
  match suspect {
    :action(action) => @changes = action.undone(@changes)
    :upset(upset) => @upsets.retain(other => other != upset)
  }
}
