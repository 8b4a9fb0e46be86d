// Puts a cause into words: what happened, what followed from it, and what would have been.
import ./actions { Action }
import ./calendar { Hour, stamp }
import ./causes { Cause }
import ./lab { Assay }
import ./lab_causes
import ./meters { Meter }
import ./plant { Gauges }
import ./run { Run }
import ./settling
import ./solids
import ./spells { Day }
import ./streaks { Failure }
import ./suspects { Suspect }
import ./targets
import ./upsets

pub data Step { hour: Hour, words: Text }

// The steps lead from the cause to the cloudy water.
pub data Story { cause: Cause, headline: Text, steps: List<Step>, otherwise: Text }

pub fn explain(run: Run, day: Day) -> List<Story> {
  require day.last() <= run.now()
  claim every story in result { story.cause.can_be_told(run, day) }
  claim never panics except [solids.account_is_full]

  // Every lab figure that it prints has been reported. Nor does it wind a copy of the run forward.
  claim before lab.show(value) {
    any point in run.reported(:bulkiness) { point.value == value }
  }

  claim never uses Run.advance_to
  claim never uses Run.wait_for_lab

  causes.of(run, day).map(cause => Story {
    cause,
    headline: headline(cause.suspect),
    steps: steps(run, day, cause),
    otherwise: otherwise(run, day, cause),
  })
}

pub data LabStory { cause: lab_causes.Cause, headline: Text, otherwise: Text }

pub fn explain_failure(run: Run, failure: Failure) -> List<LabStory> {
  proved require failure.is_reported(run)
  claim every story in result { story.cause.can_be_told(run, failure) }
  claim never panics except [solids.account_is_full]
  claim never uses Run.advance_to
  claim never uses Run.wait_for_lab

  (assay, real) = (failure.assay, failure.point)
  lab_causes.of(run, failure).map(cause => {
    figures = "{lab.show(cause.value)} {assay.unit} instead of {lab.show(real.value)} {assay.unit}"
    ending = if cause.value > assay.limit { "but still fails" } else { "and passes" }
    LabStory {
      cause,
      headline: headline(cause.suspect),
      otherwise: "Replayed {absence(cause.suspect)}, that sample has {figures}, {ending}.",
    }
  })
}

fn headline(suspect: Suspect) -> Text {
  match suspect {
    :upset(upset) => if upset.kind == :blower_failure {
      "A blower failed"
    } else {
      "A storm arrived"
    }
    :action(action) => "{doer(action)} {deed(action)}"
  }
}

// Sam never makes the same slip twice, so a habit that he began is one that she took up.
fn doer(action: Action) -> Text {
  if action.owner() == :hers {
    "You"
  } else if action.slip == :habit {
    "You and Sam"
  } else {
    "Sam"
  }
}

fn deed(action: Action) -> Text {
  (noun, actual) = (action.control.noun, action.control.show(action.actual))
  verb = if action.was_too_low() { "lowered" } else { "raised" }
  match action.slip {
    :moved(drag) => "{verb} {noun} from {drag.from} to {actual}"
    :habit => "{verb} {noun} more than once, as far as {actual}"
    :storm_came => "left {noun} at {actual} as a storm arrived"
    :blower_failed => "left {noun} at {actual} when a blower failed"
    :blower_mended => "left {noun} at {actual} after the blower was mended"
    :came_of_age => "left {noun} at {actual} after the sludge reached its target age"
    :took_over_young => "left {noun} at {actual} when you took over a young sludge"
    :fell_young => "left {noun} at {actual} when the sludge fell below its target age"
  }
}

// The links that a chain from a cause to cloudy water can have.
type Sign = surge | torn | short_of_oxygen | young | aged | layer_high | spilling

fn Sign.shows_in(self, gauges: Gauges) -> Bool {
  match self {
    :surge => gauges.inflow > 2.0 * upsets.dry_flow
    :torn => gauges.air > settling.gentle_air
    :short_of_oxygen => gauges.oxygen < 1.0
    :young => gauges.age < targets.youngest
    :aged => gauges.age > targets.oldest
    :layer_high => gauges.layer > targets.highest_layer
    :spilling => gauges.layer > settling.spill_height
  }
}

fn Sign.words(self, gauges: Gauges) -> Text {
  (oxygen, age, layer) =
    (Meter.oxygen.show(gauges.oxygen), Meter.age.show(gauges.age), Meter.layer.show(gauges.layer))
  match self {
    :surge =>
      "Inflow reached {Meter.inflow.show(gauges.inflow)}, sweeping sludge into the settling tank."
    :torn => "The rush of air began to tear the flocs apart."
    :short_of_oxygen => "Oxygen was down to {oxygen}, which weakens the flocs and favors filaments."
    :young => "Sludge age was down to {age}. Young microbes don't clump well enough to sink."
    :aged => "Sludge age was up to {age}. Old flocs crumble into specks."
    :layer_high => "The settling layer had risen to {layer}."
    :spilling => "At {layer}, the layer began to spill over the weir."
  }
}

// A sign is put down to the cause from the first hour when it showed in life but not in the replay.
// A spill is said to begin, so that has to be an hour when it did.
fn Sign.first_hour(self, run: Run, day: Day, cause: Cause) -> Hour? {
  proved require day.last() <= run.now() and day.last() < cause.replay.readings.size
  claim if result is some(hour) { hour <= day.last() }
  claim if self == :spilling and result is some(hour) and hour > 0 {
    run.gauges_at(hour).layer > 3.0 and not (run.gauges_at(hour - 1).layer > 3.0)
  }

  for hour in cause.suspect.hour()..=day.last() {
    if self == :spilling and hour > 0 and @shows_in(run.gauges_at(hour - 1)) { continue }
    if @shows_in(run.gauges_at(hour)) and not @shows_in(cause.replay.readings[hour]) { return hour }
  }

  none
}

fn steps(run: Run, day: Day, cause: Cause) -> List<Step> {
  proved require day.last() <= run.now() and day.last() < cause.replay.readings.size

  var found = List<Step>()
  spill = Sign.spilling.first_hour(run, day, cause)
  for sign in Sign.all {
    hour = sign.first_hour(run, day, cause) else continue
    if sign == :layer_high and hour > (spill else hour) { continue }
    found.push(Step { hour, words: sign.words(run.gauges_at(hour)) })
  }

  if lab_evidence(run, day, cause.suspect) is some(step) { found.push(step) }
  first = day.hours().first
  if cause.suspect.hour() < first {
    turn = match day {
      :first(_) if spells.is_flare(run.cloudiness(), first) => "grew cloudier still"
      :first(_) => "turned cloudy"
      :later(_) => "was still cloudy"
    }

    found.push(Step { hour: first, words: "The discharge {turn}." })
  }

  found.sorted_by(step => step.hour)
}

// Filaments can only be seen in the lab, so a story cites them only once a result is back.
fn lab_evidence(run: Run, day: Day, suspect: Suspect) -> Step? {
  claim if result is some(step) {
    run.sampled().has(step.hour) and step.hour + 72 <= run.clock()
  }

  is_about_air = match suspect {
    :action(action) => action.control == :air and action.was_too_low()
    :upset(upset) => upset.kind == :blower_failure
  }

  if not is_about_air { return none }
  point = try run.reported(:bulkiness).first_where(
    result => suspect.hour() < result.taken <= day.last() and result.value > Assay.bulkiness.limit
  )
  Step {
    hour: point.taken,
    words: "Filaments had spread. The lab later put this hour's bulkiness at {lab.show(point.value)} mL/g.",
  }
}

fn absence(suspect: Suspect) -> Text {
  match suspect {
    :action(action) => "with {action.control.noun} at {action.control.show(action.instead)}"
    :upset(upset) => "without the {upset.title().lower_ascii()}"
  }
}

fn otherwise(run: Run, day: Day, cause: Cause) -> Text {
  proved require day.last() <= run.now() and day.last() < cause.replay.readings.size

  premise = match cause.accomplice {
    none => absence(cause.suspect)
    some(other) => "both {absence(cause.suspect)} and {absence(other)}"
  }

  (hours, cloudiness) = (day.hours(), cause.replay.cloudiness())
  (title, setback) = match day {
    :first(_) => ("the spell's first day", "still turns cloudy")
    :later(_) => ("that day", "is still cloudy")
  }

  // The day's averages would make light of a move that only had the start of the day to itself.
  delay = cloudiness[hours.first..=hours.last].find_where(reading => reading > targets.cloudy_above)
  if cause.leads_only_for_its_opening() and delay is some(wait) {
    return "Replayed {premise}, this spell doesn't begin until {stamp(hours.first + wait)}."
  }

  replayed = Meter.cloudiness.show(hours.average(cloudiness))
  real = Meter.cloudiness.show(hours.average(run.cloudiness()))
  ending = if hours.cloudy_hours(cloudiness) > 0 {
    "though the water {setback}"
  } else if first_newly_cloudy(run, cloudiness[..hours.first]) is some(hour) {
    "though it's cloudy on {stamp(hour)}, when the real water was clear"
  } else {
    "and the water stays clear"
  }

  "Replayed {premise}, {title} averages {replayed} instead of {real}, {ending}."
}

fn first_newly_cloudy(run: Run, replayed: [F64]) -> Hour? {
  proved require replayed.size <= run.now()

  for hour, reading in replayed {
    was_clear = run.gauges_at(hour).cloudiness <= targets.cloudy_above
    if was_clear and reading > targets.cloudy_above { return hour }
  }

  none
}
