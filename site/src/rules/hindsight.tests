// For tests that find out what would have been by playing the shift afresh, and not by its replays.
// These spell out their numbers, and are kept apart from the code that they check.
import ./calendar { Hour }
import ./controls { Change }
import ./periods { Period }
import ./plant { Gauges }
import ./plays { setting_before }
import ./run { Run }
import ./spells { Day }

pub fn is_clear(run: Run, hours: Period) -> Bool {
  every hour in hours.first..=hours.last { run.gauges_at(hour).cloudiness <= 30.0 }
}

// How far over the limit the discharge was, added up over all the hours.
pub fn excess(readings: [Gauges]) -> F64 {
  readings.sum(gauges => max(gauges.cloudiness - 30.0, 0.0))
}

// She's never told to have removed more of a young sludge, or to have left the pump running for a
// storm that hadn't been forecast.
pub fn is_excused(run: Run, change: Change, day: Day) -> Bool {
  before = setting_before(run, change)
  match change.control {
    :air => false
    :removal => before > change.value and was_young(run, change.hour, day.last())
    :return_flow => before > 275
      and run.upsets.any(
        upset => upset.kind is :storm(_) and change.hour + 24 < upset.start < day.last()
      )
  }
}

pub fn was_young(run: Run, from: Hour, to: Hour) -> Bool {
  any hour in from..=to { run.gauges_at(hour).age < 5.0 }
}
