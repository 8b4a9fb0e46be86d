// What the operator has to be told. The clock stops for each bulletin.
import ./calendar { Hour, stamp }
import ./lab { Assay, Point }
import ./plant { Gauges }
import ./run { Run }
import ./shifts { handover }
import ./spells
import ./streaks
import ./targets
import ./upsets { Upset, dry_flow }

pub table Topic | title: Str {
  note          | "A note from Sam"
  forecast      | "A storm is forecast"
  storm         | "The storm is here"
  storm_passed  | "The storm has passed"
  blower_failed | "A blower has failed"
  blower_mended | "The blower is mended"
  cloudy        | "The discharge turned cloudy"
  cloudier      | "The discharge grew cloudier"
  too_young     | "Sludge age fell below target"
  of_age        | "Sludge age is back on target"
  over_limit    | "is over its limit"
  within_limit  | "is back within its limit"
}

// The lab's bulletins each name a test.
pub data Bulletin { hour: Hour, topic: Topic, detail: Text, assay: Assay? = none }

pub fn Bulletin.title(self) -> Text {
  if @assay is some(assay) { "{assay.label} {@topic.title}" } else { @topic.title }
}

fn Bulletin.new(hour: Hour, topic: Topic, detail: Str) -> Bulletin {
  Bulletin { hour, topic, detail }
}

// The bulletins of the plant's most recent hour that had any.
pub fn latest(run: Run) -> List<Bulletin> {
  claim never panics

  var all = run.upsets.flat_map(about) + about_age(run.trace())
  all.push(Bulletin(handover, :note, shifts.handover_note(run.shift)))
  cloudiness = run.cloudiness()
  for spell in spells.find(cloudiness) {
    topic: Topic = if spells.is_flare(cloudiness, spell.first) { :cloudier } else { :cloudy }
    all.push(Bulletin(spell.first, topic, "“Why it was cloudy”, below, traces it to its cause."))
  }

  for assay in Assay.all {
    all.append(streaks.turns(assay, run.reported(assay)).map(point => about_result(assay, point)))
  }

  newest = all.map(bulletin => bulletin.hour).filter(hour => hour <= run.now()).max()
  all.filter(bulletin => bulletin.hour == newest)
}

pub fn is_breaking(run: Run) -> Bool { latest(run).any(bulletin => bulletin.hour == run.now()) }

// The report takes the place of the news, except for a result that came in the shift's last hour.
pub fn to_show(run: Run) -> List<Bulletin> {
  claim if run.has_waited { result.is_empty() }

  if not run.is_over() { return latest(run) }
  if run.has_waited { return [] }
  latest(run).filter(bulletin => bulletin.assay is not none and bulletin.hour == run.now())
}

fn about_result(assay: Assay, point: Point) -> Bulletin {
  is_over = point.value > assay.limit
  pointer = if is_over { " “Why the lab failed”, below, traces it to its cause." } else { "" }
  Bulletin {
    hour: assay.due(point.taken),
    topic: if is_over { :over_limit } else { :within_limit },
    detail: "The sample of {stamp(point.taken)} had {assay.against_limit(point.value)}.{pointer}",
    assay,
  }
}

fn about(upset: Upset) -> List<Bulletin> {
  (start, end) = (upset.start, upset.end())
  match upset.kind {
    :blower_failure => [
      Bulletin(start, :blower_failed, "Only half of the air will arrive until {stamp(end)}."),
      Bulletin(end, :blower_mended, "All of the air is reaching the tank again."),
    ]
    :storm(peak) => {
      surge = "about {(1.0 + F64(peak) / dry_flow).to_fixed(1)} times the usual flow"
      [
        Bulletin(upset.known_from(), :forecast, "It's due on {stamp(start)}, with {surge}."),
        Bulletin(start, :storm, "Expect {surge} within hours. Watch the settling layer."),
        Bulletin(end, :storm_passed, "The inflow is settling back to normal."),
      ]
    }
  }
}

// The age wavers through the day, so it has to be clear of the target to count as back.
fn about_age(readings: [Gauges]) -> List<Bulletin> {
  var found = List<Bulletin>(), is_young = false
  for hour, gauges in readings {
    if not is_young and gauges.age < targets.youngest {
      is_young = true
      found.push(
        Bulletin(hour, :too_young, "Too many microbes have been lost in the last few days.")
      )
    } else if is_young and gauges.age >= targets.youngest + 0.1 {
      is_young = false
      found.push(Bulletin(hour, :of_age, "The microbes are old enough to clump and sink again."))
    }
  }

  found
}

test "an age that wavers about its target is news only once each way" {
  readings = [5.2, 4.99, 5.02, 4.98, 5.2, 5.05].map(age => Gauges { ..plant.steady.gauges(), age })
  expect about_age(readings).map(bulletin => (bulletin.hour, bulletin.topic))
    == [(1, :too_young), (4, :of_age)]
}

test "each bulletin breaks at its own hour, and stands until the next" {
  var run = Run(:blower), heard = List<Text>()
  run.set(:return_flow, 900)
  while not run.is_over() {
    [bulletin] = latest(run) else panic("there should be just one")
    if is_breaking(run) { heard.push("{stamp(run.now())} {bulletin.topic.title}") }
    expect heard[heard.size - 1].ends_with(bulletin.topic.title)
    run.set(:air, if run.conditions().is_blower_out { 100 } else { 60 })
    run.advance_to(run.now() + 1)
  }

  expect heard == [
    "Mar 8, 08:00 A note from Sam",
    "Mar 9, 13:00 A blower has failed",
    "Mar 13, 01:00 The blower is mended",
    "Mar 16, 20:00 A storm is forecast",
    "Mar 17, 20:00 The storm is here",
    "Mar 19, 02:00 The storm has passed",
  ]
}

test "a flare in water that's cloudy already isn't announced as the water turning cloudy" {
  var run = Run(:month)
  run.advance_to(calendar.march(9, 14))
  expect run.gauges_at(run.now() - 1).cloudiness > 30.0 and is_breaking(run)
  expect latest(run).map(bulletin => bulletin.topic.title) == ["The discharge grew cloudier"]
}
