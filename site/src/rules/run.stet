// One attempt at a shift: everything that has happened so far, hour by hour.
import ./calendar { Hour }
import ./controls { Change, Control, Settings, settings_at }
import ./lab { Assay, Line, Point, Sample }
import ./plant { Gauges, Plant }
import ./shifts { Shift, handover }
import ./sludge { Grams }
import ./solids { Solids }
import ./statement { Statement }
import ./upsets { Conditions, Upset, conditions_at }

pub type Run {
  pub readonly shift: Shift,
  pub readonly changes: List<Change>,
  pub readonly upsets: List<Upset>,
  // These two are private, so that the page can't get round the lab, or tell it a later time.
  samples: List<Sample> = [],
  // The plant at the start of each hour.
  history: List<Plant>,
  // Whether she has waited for the lab's last results.
  pub readonly has_waited: Bool = false,
}
  // Sam's week has been played, and can't be undone.
  claim @history.size > handover
  claim controls.are_in_order(@changes) and @changes.all(change => change.hour < @history.size)
  claim has_one_account(@history) and are_samples_of(@samples, @history)
  claim misses_no_day(@samples, @history.size)
  claim if @has_waited { @history.size > @shift.end() }

// One account of solids runs from the first hour to the last.
spec fn has_one_account(history: [Plant]) -> Bool {
  every hour in 1..history.size { history[hour].solids.follows(history[hour - 1].solids) }
}

// Each sample holds the plant's water as it was at the hour on its label, and no two share an hour.
spec fn are_samples_of(samples: [Sample], history: [Plant]) -> Bool {
  every i, sample in samples {
    sample.taken < history.size
      and sample.is_from(history[sample.taken])
      and every earlier in 0..i { samples[earlier].taken < sample.taken }
  }
}

// A sample has been taken at 10:00 on each day so far.
spec fn misses_no_day(samples: [Sample], hours: Int) -> Bool {
  every hour in 0..hours {
    if hour % 24 == 10 {
      any sample in samples { sample.taken == hour }
    }
  }
}

// Plays Sam's week, and stops at the handover.
pub fn Run.new(shift: Shift) -> Run {
  (changes, troubles) = (shift.sams_changes(), shift.upsets())
  var history: List<Plant> = [plant.steady], samples = List<Sample>()
  for hour in 0..handover {
    invariant history.size == hour + 1

    play_hour(edit history, edit samples, changes, troubles)
  }

  Run { shift, changes, upsets: troubles, samples, history }
}

fn play_hour(
  edit history: List<Plant>,
  edit samples: List<Sample>,
  changes: [Change],
  troubles: [Upset],
) {
  proved require history.size > 0 and has_one_account(history) and are_samples_of(samples, history)
  proved require misses_no_day(samples, history.size)
  claim history.size == old history.size + 1 and misses_no_day(samples, history.size)
  claim has_one_account(history) and are_samples_of(samples, history)

  hour = history.size - 1
  var next = history[hour]
  next.run_hour(settings_at(changes, hour), conditions_at(troubles, hour))
  history.push(next)
  if lab.is_routine(hour + 1) { samples.push(Sample(next, hour + 1)) }
}

// The plant's latest hour.
pub fn Run.now(self) -> Size { @history.size - 1 }

// The time on the wall, which the lab goes by. It's the plant's, until she waits for the lab.
pub fn Run.clock(self) -> Hour {
  claim result == @now() + (if @has_waited { 120 } else { 0 })

  if @has_waited { @now() + lab.longest_wait } else { @now() }
}

pub fn Run.is_over(self) -> Bool { @now() >= @shift.end() }

pub fn Run.settings(self) -> Settings { settings_at(@changes, @now()) }

pub fn Run.conditions(self) -> Conditions { conditions_at(@upsets, @now()) }

pub fn Run.gauges(self) -> Gauges { @gauges_at(@now()) }

pub fn Run.gauges_at(self, hour: Hour) -> Gauges {
  require hour <= @now()

  @history[hour].gauges()
}

// The gauges at every hour so far.
pub fn Run.trace(self) -> List<Gauges> { @history.map(plant => plant.gauges()) }

pub fn Run.cloudiness(self) -> List<F64> { @history.map(plant => plant.gauges().cloudiness) }

// Only weights leave this file, since what the sludge is made of would give away its bulkiness.
fn Run.solids(self) -> Solids { @history[@now()].solids }

// The solids in both tanks.
pub fn Run.stock(self) -> Grams {
  spec solids = @history[@now()].solids
  claim result == solids.aerating.weight() + solids.settling.weight()

  @solids().present()
}

pub fn Run.aerating(self) -> Grams { @solids().aerating.total() }

pub fn Run.account(self) -> Statement {
  claim result.is_true_to(@history[@now()].solids)

  statement.of(@solids())
}

pub fn Run.power_since_handover(self) -> F64 {
  @history[@now()].kilowatt_hours - @history[handover].kilowatt_hours
}

pub fn Run.changes_before(self, hour: Hour) -> List<Change> {
  @changes.filter(change => change.hour < hour)
}

pub fn Run.upsets_before(self, hour: Hour) -> List<Upset> {
  @upsets.filter(upset => upset.start < hour)
}

// The upsets that have happened, or been forecast.
pub fn Run.known_upsets(self) -> List<Upset> {
  @upsets.filter(upset => upset.known_from() <= @now())
}

// The hours at which samples were taken.
pub fn Run.sampled(self) -> List<Hour> { @samples.map(sample => sample.taken) }

// A test's results, each at the hour when it was sampled. They're all those that are due, and no
// others. This, `lab_table` and `retest` are the only ways to learn what a sample holds.
pub fn Run.reported(self, assay: Assay) -> List<Point> {
  claim every point in result {
    @sampled().has(point.taken)
      and point.taken + assay.wait() <= @clock()
      and point.value == assay.measure(@history[point.taken])
  }

  claim every hour in @sampled() {
    if hour + assay.wait() <= @clock() {
      any point in result { point.taken == hour }
    }
  }

  // They're in sampling order, so none comes twice.
  claim every i, point in result {
    every earlier in 0..i { result[earlier].taken < point.taken }
  }

  lab.reported(@samples, assay, @clock())
}

pub fn Run.awaited(self, assay: Assay) -> List<Hour> {
  claim every hour: Hour {
    result.has(hour) == (@sampled().has(hour) and @clock() < hour + assay.wait())
  }

  lab.awaited(@samples, assay, @clock())
}

// How many results the lab still has, of all three tests.
pub fn Run.still_in_lab(self) -> Int { Assay.all.sum(assay => @awaited(assay).size) }

// A line for each sample, which has a result once that's due, and not before.
pub fn Run.lab_table(self) -> List<Line> {
  claim result.map(line => line.taken) == @sampled()
  claim every line in result, assay: Assay {
    if line.taken + assay.wait() <= @clock() {
      line.finding(assay) == assay.measure(@history[line.taken])
    } else {
      line.finding(assay) is none
    }
  }

  @samples.map(sample => sample.line(@clock()))
}

// Time stops at the end of the shift.
pub fn Run.advance_to(edit self, hour: Hour) {
  while @now() < hour and not @is_over() {
    play_hour(edit @history, edit @samples, @changes, @upsets)
  }
}

// Once the shift is over, the clock can go on until every result is in.
pub fn Run.wait_for_lab(edit self) {
  claim identical(self, Run { ..old self, has_waited: @is_over() })
  claim if @has_waited { @still_in_lab() == 0 }

  @has_waited = @is_over()
}

// Only the last setting in an hour counts, so moving a slider and moving it back leaves no record.
pub fn Run.set(edit self, control: Control, value: Int) {
  claim if not @is_over() and control.least <= value <= control.most {
    @settings().get(control) == value
  }

  claim every other: Control {
    if other != control { @settings().get(other) == old @settings().get(other) }
  } by {
    if other != control { controls.others_stand(old @changes, control, @now(), other) }
  }

  if @is_over() { return }
  hour = @now()
  @changes.retain(change => change.hour != hour or change.control != control)
  within_range = value.clamp(control.least, control.most)
  if @settings().get(control) != within_range {
    @changes.push(Change { hour, control, value: within_range })
  }
}

pub fn Run.can_sample(self) -> Bool { not @is_over() and @samples.last()?.taken != @now() }

pub fn Run.take_sample(edit self) {
  if @can_sample() { @samples.push(Sample(@history[@now()], @now())) }
}

// Goes back to the start of an hour, before anything was set in it. Sam's week can't be undone.
pub fn Run.rewind(edit self, to: Hour) {
  claim not @has_waited

  (hour, now) = (max(to, handover), @now())
  @has_waited = false
  @changes.retain(change => change.hour < hour)
  @samples.retain(sample => sample.taken <= hour)
  @history.truncate(min(hour, now) + 1)
}

// What the gauges would have shown at every hour up to `to`, with other changes and upsets. Those
// have to be the same as the real ones before `from`.
pub fn Run.replay(
  self,
  changes: [Change],
  other_upsets: [Upset],
  from: Hour,
  to: Hour,
) -> List<Gauges> {
  require from <= to <= @now()
  claim result.size == to + 1

  var gauges = @history[..=from].map(plant => plant.gauges())
  var twin = copy @history[from]
  for hour in from..to {
    twin.run_hour(settings_at(changes, hour), conditions_at(other_upsets, hour))
    gauges.push(twin.gauges())
  }

  gauges
}

// What a test would have found in the samples from `from` to `to`, in such a replay. Each of these
// results is hidden for as long as the real one is.
pub fn Run.retest(
  self,
  assay: Assay,
  changes: [Change],
  other_upsets: [Upset],
  from: Hour,
  to: Hour,
) -> List<Point> {
  require from <= to <= @now()
  claim every point in result {
    from <= point.taken <= to
      and @sampled().has(point.taken)
      and point.taken + assay.wait() <= @clock()
  }

  claim every hour in @sampled() {
    if from <= hour <= to and hour + assay.wait() <= @clock() {
      any point in result { point.taken == hour }
    }
  }

  var twin = copy @history[from], reached = from, bottles = List<Sample>()
  hours = @sampled().filter(hour => from <= hour <= to)
  for i, taken in hours {
    invariant bottles.size == i and every j, bottle in bottles { bottle.taken == hours[j] }

    for hour in reached..taken {
      twin.run_hour(settings_at(changes, hour), conditions_at(other_upsets, hour))
    }

    reached = taken
    bottles.push(Sample(twin, taken))
  }

  lab.reported(bottles, assay, @clock())
}
