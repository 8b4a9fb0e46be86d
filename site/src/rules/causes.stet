// Finds what led to a cloudy spell, by replaying the plant without each suspect in turn.
import ./calendar { Hour }
import ./controls { Control }
import ./curves { ramp }
import ./plant { Gauges }
import ./run { Run }
import ./spells { Spell }
import ./suspects { Action }
import ./targets
import ./upsets { Upset }

// A suspect is named if it accounts for this share of the cloudiness, and leads if for most of it.
const least_share = 0.2
const leading_share = 0.6

// Each replay takes time, so of a restless operator's actions only the likeliest are tried.
const most_actions = 24
const most_paired = 9

const clear_water = plant.steady.gauges().cloudiness

pub type Suspect = action(Action) | upset(Upset)

pub fn Suspect.hour(self) -> Hour {
  match self {
    :action(action) => action.hour
    :upset(upset) => upset.start
  }
}

pub data Cause {
  suspect: Suspect,
  // Another suspect that would have clouded the water anyway, and so had to be undone as well.
  accomplice: Suspect?,
  share: F64,
  // The replay's readings, at every hour up to the end of the spell's onset.
  without: List<Gauges>,
}

// Whether the replay removes more sludge than was removed then, or than is being removed now.
pub fn Cause.replays_more_removal(self, removal_now: Int) -> Bool {
  [@suspect, @accomplice else @suspect].any(suspect => {
    suspect is :action(action)
      and action.control == :removal
      and action.instead > min(action.actual, removal_now)
  })
}

// The causes of a spell's first day, with the one to learn from first.
pub fn of(run: Run, spell: Spell) -> List<Cause> {
  onset = spell.onset()
  troubles = run.upsets.filter(upset => upset.start < onset.last)
  actions = likeliest(actions_before(run, troubles, onset), onset)
  lineup = troubles.map(upset => Suspect.upset(upset))
    + fair(actions, run.trace(), onset).map(action => Suspect.action(action))

  var causes = lineup.filter_map(suspect => trial(run, onset, suspect, none))
  if causes.is_empty() { causes = guiltiest_pair(run, onset, lineup) }
  causes.sort_by(rank)
  without_repeats(causes)
}

// Gives none if the water would have been about as cloudy without the accused.
fn trial(run: Run, onset: Spell, suspect: Suspect, accomplice: Suspect?) -> Cause? {
  var accused: List<Suspect> = [suspect]
  if accomplice is some(other) { accused.push(other) }
  var changes = copy run.changes, troubles = copy run.upsets, from = onset.last
  for undone in accused {
    from = min(from, undone.hour())
    match undone {
      :action(action) => changes = action.undone(changes)
      :upset(upset) => troubles.retain(other => other != upset)
    }
  }

  // The share is how much of the way back to clear water the replay gets.
  without = run.replay(changes, troubles, from, onset.last)
  replayed = onset.average(without.map(gauges => gauges.cloudiness))
  real = onset.average(run.cloudiness())
  share = ramp(replayed, real, clear_water)
  if share < least_share { none } else { Cause { suspect, accomplice, share, without } }
}

// If either of two things was enough to cloud the water, then undoing just one shows nothing.
fn guiltiest_pair(run: Run, onset: Spell, lineup: [Suspect]) -> List<Cause> {
  var pairs = List<Cause>()
  for i, suspect in lineup[..min(lineup.size, most_paired)] {
    pairs.append(lineup[..i].filter_map(other => trial(run, onset, suspect, other)))
  }

  best = pairs.min_by(rank) else return []
  other = best.accomplice else panic("a pair has an accomplice")
  [best, Cause { ..best, suspect: other, accomplice: best.suspect }]
}

fn actions_before(run: Run, troubles: [Upset], onset: Spell) -> List<Action> {
  var actions = List<Action>()
  for control in Control.all {
    moves = suspects.moves(run.changes, control, onset.last)
      .filter(move => not move.was_called_for(troubles))
    actions.append(moves + suspects.habits(moves, onset.last))
  }

  for upset in troubles {
    oversights = suspects.oversights(run.changes, upset, onset.last)
    actions.append(oversights.filter(oversight => not was_enough(run, onset, oversight)))
  }

  if suspects.overlong_rest(run.changes, run.trace(), onset.last) is some(rest) {
    actions.push(rest)
  }

  actions
}

// Whether the setting that met an upset would have kept the water clear, if it had been held.
fn was_enough(run: Run, onset: Spell, oversight: Action) -> Bool {
  was_changed = run.changes.any(
    change => change.control == oversight.control and oversight.hour < change.hour < oversight.until
  )
  if oversight.slip == :blower_mended or not was_changed { return false }
  held = Action { ..oversight, instead: oversight.actual }.undone(run.changes)
  readings = run.replay(held, run.upsets, oversight.hour, onset.last)
  onset.cloudy_hours(readings.map(gauges => gauges.cloudiness)) == 0
}

// Large, long and recent actions are the likeliest.
fn likeliest(take actions: List<Action>, onset: Spell) -> List<Action> {
  actions.sort_by(action => {
    percent = 100 * (action.actual - action.instead).abs() / action.control.most
    hours_since = max(onset.first - action.until, 0)
    0 - 100 * percent * (action.until - action.hour) / (12 + hours_since)
  })

  actions.truncate(most_actions)
  actions
}

// Hindsight is advice too. So nobody is told that they should have removed more sludge, if its age
// was below target at any hour from their action to the end of the spell's onset.
fn fair(actions: [Action], readings: [Gauges], onset: Spell) -> List<Action> {
  claim every action in result {
    if action.control == :removal and action.instead > action.actual {
      every hour in action.hour..=onset.last { not (readings[hour].age < targets.youngest) }
    }
  }

  last_young =
    readings[..=onset.last].find_last_where(gauges => gauges.age < targets.youngest) else -1
  actions.filter(
    action => action.control != :removal or not action.was_too_low() or action.hour > last_young
  )
}

// A single move comes before an oversight, then a habit, and then what nobody could help.
// Of two that explain about as much, the later is the one that tipped the plant over.
fn rank(cause: Cause) -> (Bool, Int, Int, Int) {
  kind = match cause.suspect {
    :action(action) if action.slip is :moved(_) => 0
    :action(action) if action.slip != :habit => 1
    :action(_) => 2
    :upset(_) => 3
  }

  fifths = (cause.share * 5.0).round().to_int_clamped(0, 5)
  (cause.share < leading_share, kind, -fifths, -cause.suspect.hour())
}

// Keeps only the first cause for each way in which a control was wrong.
fn without_repeats(take causes: List<Cause>) -> List<Cause> {
  var kept = List<Cause>(), seen = Set<(Control, Bool)>()
  for cause in take causes {
    if cause.suspect is :action(action) {
      fault = (action.control, action.was_too_low())
      if seen.has(fault) { continue }
      seen.add(fault)
    }

    kept.push(cause)
  }

  kept
}
