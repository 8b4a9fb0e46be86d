// How a shift is judged. Only what happens after the handover counts.
import ./lab { Assay }
import ./meters { Meter }
import ./run { Run }
import ./shifts { Shift, handover }
import ./targets

data Allowance { cloudy_hours: Int, bad_results: Int, kilowatt_hours: Int }

table allowance(shift: Shift) -> Allowance {
  :first_storm => Allowance { cloudy_hours: 2, bad_results: 0, kilowatt_hours: 16_000 }
  :blower      => Allowance { cloudy_hours: 4, bad_results: 1, kilowatt_hours: 41_000 }
  :stripped    => Allowance { cloudy_hours: 130, bad_results: 7, kilowatt_hours: 62_000 }
  :month       => Allowance { cloudy_hours: 12, bad_results: 3, kilowatt_hours: 88_000 }
}

// Until the shift is over, `is_met` means that it's met so far.
pub data Goal { key label: Text, standing: Text, aim: Text, is_met: Bool }

// The routine samples of her own shift that have come back over a test's limit.
spec fn failures(run: Run, assay: Assay) -> Int {
  run.reported(assay)
    .count(point => point.taken > handover and point.taken % 24 == 10 and point.value > assay.limit)
}

// Two plants that look the same on the console get the same score, whatever is still in the lab.
pub proof fn score_waits_for_the_lab(one: Run, other: Run) {
  require one.shift == other.shift and identical(one.gauges(), other.gauges())
  require identical(one.cloudiness(), other.cloudiness())
  require identical(one.power_since_handover(), other.power_since_handover())
  require every assay: Assay { one.reported(assay) == other.reported(assay) }
  claim of(one) == of(other)
}

// Once she has waited, the results that are scored have just one for each day of her shift.
pub proof fn verdict_misses_no_day(run: Run, assay: Assay, hour: Int) {
  require run.has_waited and handover < hour <= run.shift.end() and hour % 24 == 10
  claim run.reported(assay).count(point => point.taken == hour) == 1
}

pub fn of(run: Run) -> List<Goal> {
  spec failed = failures(run, :ammonia) + failures(run, :bulkiness) + failures(run, :waste)
  claim result.size == 4 and result[1].standing == failed.with_commas()
  claim result[1].is_met == (failed <= allowance(run.shift).bad_results)
  claim never panics

  allowed = allowance(run.shift)
  cloudy_hours = run.cloudiness()[handover + 1..].count(reading => reading > targets.cloudy_above)
  power = run.power_since_handover().round().to_int_clamped()
  age = run.gauges().age
  [
    at_most("Cloudy hours", cloudy_hours, allowed.cloudy_hours),
    at_most("Lab failures", Assay.all.sum(assay => bad_results(run, assay)), allowed.bad_results),
    at_most("Power, kWh", power, allowed.kilowatt_hours),
    Goal {
      label: "Sludge age",
      standing: Meter.age.show(age),
      aim: "end at {targets.youngest} to {targets.oldest}",
      is_met: Meter.age.level(age) == :good,
    },
  ]
}

fn at_most(label: Str, count: Int, most: Int) -> Goal {
  Goal {
    label,
    standing: count.with_commas(),
    aim: "{most.with_commas()} allowed",
    is_met: count <= most,
  }
}

// A result that isn't back yet doesn't count, or the score would give it away. Nor does an extra
// sample, so that she's never the worse for checking.
fn bad_results(run: Run, assay: Assay) -> Size {
  claim result == failures(run, assay)

  run.reported(assay).count(
    point => point.taken > handover and lab.is_routine(point.taken) and point.value > assay.limit
  )
}
