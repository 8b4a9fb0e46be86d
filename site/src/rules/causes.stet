// Judges the suspects for a cloudy day, by replaying the plant without each in turn.
import ./actions { Action }
import ./curves { ramp }
import ./periods { Period }
import ./plant
import ./ranking
import ./replays { Replay }
import ./run { Run }
import ./solids
import ./spells { Day }
import ./suspects { Suspect }
import ./upsets { Upset }

// A suspect is named if it accounts for this share of the cloudiness, and leads if for most of it.
const least_share = 0.2
const leading_share = 0.6

// Each pair takes a replay, so only this many of the first suspects are paired.
const most_paired = 9

const clear_water = plant.steady.gauges().cloudiness

// What a replay can show about one action of hers, besides its share. `findings` works them out.
pub type Finding =
  // On any day, an easily masked move made the difference between clear and cloudy.
  | masked_move_clears_day
  // On a later day, any action of hers did.
  | her_action_clears_later_day
  // On a first day, a move of hers accounts for the opening hours, whatever came after them.
  | her_move_clears_opening

pub data Cause {
  suspect: Suspect,
  // Another suspect that would have clouded the water anyway, and so had to be undone as well.
  accomplice: Suspect?,
  // How much of the way back to clear water its replay gets, over the day.
  share: F64,
  findings: List<Finding>,
  replay: Replay,
}
  where replay.origin == suspect.hour()
    and (findings.is_empty() or (suspect.owner() == :hers and accomplice is none))

pub fn Cause.shows(self, finding: Finding) -> Bool { @findings.has(finding) }

pub fn Cause.has_most_of_day(self) -> Bool { @share >= leading_share }

pub fn Cause.leads_only_for_its_opening(self) -> Bool {
  @shows(:her_move_clears_opening) and not @has_most_of_day()
}

// Both of a pair can be named, and the replay runs to the end of the day.
pub spec fn Cause.can_be_told(self, run: Run, day: Day) -> Bool {
  @suspect.can_be_named(run, day.last())
    and (@accomplice else @suspect).can_be_named(run, day.last())
    and @replay.readings.size == day.last() + 1
}

pub fn Cause.needs_warning(self, run: Run) -> Bool {
  claim result
    == (run.gauges().age < 5.0 and any action: Action {
      (@suspect == :action(action) or @accomplice == some(Suspect.action(action)))
        and action.control == :removal
        and (action.instead > action.actual or action.instead > run.settings().removal)
    })

  [@suspect, @accomplice else @suspect].any(suspect => suspect.needs_warning(run))
}

// The causes of a spell's first day, or of a later one, with the one to learn from first.
pub fn of(run: Run, day: Day) -> List<Cause> {
  require day.last() <= run.now()
  claim every cause in result { cause.can_be_told(run, day) }
  claim ranking.has_sam_behind(result)
  claim never panics except [solids.account_is_full]

  (troubles, accused) = (run.upsets_before(day.last()), suspects.lineup(run, :day(day)))
  var causes = accused.filter_map(suspect => judge(run, troubles, day, suspect))
  if causes.is_empty() { causes = guiltiest_pair(run, day, accused) }
  ranking.in_order(causes, day)
}

// Why a cause is named: for its share, or else for a finding.
fn Cause.deserves_naming(self, run: Run, day: Day) -> Bool {
  proved require day.last() <= run.now()

  is_telling = @share >= least_share
    or @shows(:her_move_clears_opening)
    or (@clears_day() and not is_too_soon_to_tell(run, day))
  is_telling and not @only_spills_sooner(run, day)
}

fn Cause.clears_day(self) -> Bool {
  @shows(:masked_move_clears_day) or @shows(:her_action_clears_later_day)
}

// A spell's first hours are barely cloudy, so almost any move seems to have made the difference.
pub fn is_too_soon_to_tell(run: Run, day: Day) -> Bool {
  day.is_unfolding(run.now()) and not run.is_over()
}

// Without more air or return flow, a replay can be clear just because its sludge has spilled.
fn Cause.only_spills_sooner(self, run: Run, day: Day) -> Bool {
  proved require day.last() <= run.now()

  [@suspect, @accomplice else @suspect].any(undone => undone.keeps_sludge_in())
    and spells.excess(@replay.cloudiness()) >= spells.excess(run.cloudiness()[..=day.last()])
}

// `replayed` is how cloudy the water is without just this suspect.
fn findings(run: Run, day: Day, suspect: Suspect, replayed: [F64]) -> List<Finding> {
  proved require day.last() <= run.now() and day.last() < replayed.size
  claim result.is_empty() or suspect.owner() == :hers

  :action(action) = suspect else return []
  is_clear = day.hours().cloudy_hours(replayed) == 0
  Finding.all.filter(finding => match (finding, day) {
    (:masked_move_clears_day, _) => is_clear and action.is_easily_masked(run.changes, run.upsets)
    (:her_action_clears_later_day, :later(_)) => is_clear and action.owner() == :hers
    (:her_move_clears_opening, :first(hours)) => action.is_her_move()
      and spells.opening(hours).cloudy_hours(replayed) == 0
      and share_of(run, spells.opening(hours), replayed) >= leading_share
    else => false
  })
}

// How much of the way back to clear water a replay gets, over some hours.
fn share_of(run: Run, hours: Period, replayed: [F64]) -> F64 {
  proved require hours.last <= run.now() and hours.last < replayed.size

  ramp(hours.average(replayed), hours.average(run.cloudiness()), clear_water)
}

// Replays the day without the accused. Gives none unless that deserves naming.
fn trial(run: Run, day: Day, suspect: Suspect, accomplice: Suspect?) -> Cause? {
  proved require day.last() <= run.now()
  claim if result is some(cause) {
    cause.suspect == suspect
      and cause.accomplice == accomplice
      and cause.replay.readings.size == day.last() + 1
  }

  claim never panics except [solids.account_is_full]

  replay = replays.without(run, suspect, day.last(), accomplice: accomplice)
  replayed = replay.cloudiness()
  cause = Cause {
    suspect,
    accomplice,
    share: share_of(run, day.hours(), replayed),
    findings: if accomplice is none { findings(run, day, suspect, replayed) } else { [] },
    replay,
  }

  if cause.deserves_naming(run, day) { cause } else { none }
}

// Picks a suspect's replay. An easily masked move is first undone alone. On a later day, so is any
// other move of hers, once its ordinary replay has left the water cloudy.
fn judge(run: Run, troubles: [Upset], day: Day, suspect: Suspect) -> Cause? {
  proved require day.last() <= run.now() and suspect.can_be_named(run, day.last())
  claim if result is some(cause) { cause.can_be_told(run, day) }

  if suspect is :action(move) and move.is_easily_masked(run.changes, troubles) {
    return clear_alone(run, troubles, day, move) else trial(run, day, suspect, none)
  }

  ordinary = trial(run, day, suspect, none)
  (:later(_), :action(move)) = (day, suspect) else return ordinary
  if ordinary is some(cause) and cause.clears_day() { return ordinary }
  clear_alone(run, troubles, day, move) else ordinary
}

// Tries a move of hers with nothing else undone, unless that's just what its ordinary trial does.
// Gives none unless that keeps the day clear.
fn clear_alone(run: Run, troubles: [Upset], day: Day, move: Action) -> Cause? {
  proved require day.last() <= run.now() and Suspect.action(move).can_be_named(run, day.last())
  claim if result is some(cause) { cause.can_be_told(run, day) }

  if not move.is_her_move() { return none }
  lone = suspects.sparing(move.alone(run.changes, troubles, day.last()), run)
  if lone == move { return none }
  cause = try trial(run, day, :action(lone), none)
  if cause.clears_day() { cause } else { none }
}

// If either of two things was enough to cloud the water, then undoing just one shows nothing.
fn guiltiest_pair(run: Run, day: Day, accused: [Suspect]) -> List<Cause> {
  proved require day.last() <= run.now()
  proved require every suspect in accused { suspect.can_be_named(run, day.last()) }
  claim every cause in result { cause.can_be_told(run, day) }
  claim never panics except [solids.account_is_full]

  var pairs = List<Cause>()
  for i, suspect in accused[..min(accused.size, most_paired)] {
    invariant every pair in pairs { pair.accomplice is not none and pair.can_be_told(run, day) }

    for other in accused[..i] {
      if trial(run, day, suspect, other) is some(pair) { pairs.push(pair) }
    }
  }

  best = pairs.min_by(ranking.rank) else return []
  other = best.accomplice else never
  replay = Replay { ..best.replay, origin: other.hour() }
  [best, Cause { ..best, suspect: other, accomplice: best.suspect, replay }]
}
