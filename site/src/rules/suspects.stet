// Gathers the suspects that an explanation tries, and keeps the rule about young sludge among them.
import ./actions { Action, Owner }
import ./calendar { Hour }
import ./controls { Control }
import ./lab { Assay }
import ./periods { Period }
import ./run { Run }
import ./shifts { handover }
import ./spells { Day }
import ./targets
import ./upsets { Upset }

// Each replay takes time, so of a restless operator's actions only the likeliest are tried.
const most_actions = 24

pub type Suspect = action(Action) | upset(Upset)

pub fn Suspect.hour(self) -> Hour {
  match self {
    :action(action) => action.hour
    :upset(upset) => upset.start
  }
}

pub fn Suspect.owner(self) -> Owner {
  match self {
    :action(action) => action.owner()
    :upset(_) => :nobodys
  }
}

pub fn Suspect.keeps_sludge_in(self) -> Bool {
  self is :action(action) and action.control != :removal and not action.was_too_low()
}

pub fn Suspect.raises_return_flow(self) -> Bool {
  self is :action(action) and action.control == :return_flow and action.actual > action.instead
}

// Hindsight is advice too. So nobody is told that they should have removed more sludge, if its age
// was below target at any hour from their action to the last that's explained, `end`. And if it was
// young when they acted, they aren't shown more removal than it already had.
spec fn Suspect.is_fair(self, run: Run, end: Int) -> Bool {
  :action(action) = self else return true
  if action.control != :removal { return true }
  had = controls.setting_at(run.changes, :removal, max(action.hour - 1, 0))
  every hour in action.hour..=min(end, run.now()) {
    if run.gauges_at(hour).age < 5.0 {
      action.instead <= action.actual and (hour > action.hour or action.instead <= had)
    }
  }
}

// Nor is anyone charged with a move that they didn't make, or a delay that they had put right.
pub spec fn Suspect.can_be_named(self, run: Run, end: Int) -> Bool {
  @is_fair(run, end) and if self is :action(action) { action.was_made(run.changes, end) }
}

// An old lesson mustn't be read as advice for a sludge that has since become too young. So it gets
// a warning if its replay removes more than was removed then, or than is being removed now.
pub fn Suspect.needs_warning(self, run: Run) -> Bool {
  claim result
    == (run.gauges().age < 5.0
      and self is :action(action)
      and action.control == :removal
      and (action.instead > action.actual or action.instead > run.settings().removal))

  :action(action) = self else return false
  run.gauges().age < targets.youngest
    and action.control == :removal
    and action.instead > min(action.actual, run.settings().removal)
}

// There are three kinds of explanation: of a spell's first day, of a later day, and of a sample
// that failed a test. `actions_before` shows how their suspects differ.
pub type Subject = day(Day) | sample(assay: Assay, taken: Size)

pub fn Subject.hours(self) -> Period {
  match self {
    :day(day) => day.hours()
    :sample(_, taken) => Period { first: taken, last: taken }
  }
}

// Every upset that began before the last hour that's explained, and the likeliest actions.
pub fn lineup(run: Run, subject: Subject) -> List<Suspect> {
  proved require subject.hours().last <= run.now()
  claim every suspect in result { suspect.can_be_named(run, subject.hours().last) }

  hours = subject.hours()
  tried = fair(likeliest(actions_before(run, subject), hours), run, hours.last)
  run.upsets_before(hours.last).map(upset => Suspect.upset(upset))
    + tried.map(action => Suspect.action(action))
}

// A first day has the fewest suspects. A later day also asks what she did about trouble that had
// begun already. A sample has those too, but each move of hers ends when she outdoes it.
fn actions_before(run: Run, subject: Subject) -> List<Action> {
  proved require subject.hours().last <= run.now()
  claim every action in result { action.was_made(run.changes, subject.hours().last) }

  end = subject.hours().last
  match subject {
    :day(:first(_)) => first_day_moves(run, end) + left_undone(run, subject)
    :day(:later(_)) => later_actions(run, subject)
    :sample(_, _) => {
      troubles = run.upsets_before(end)
      later_actions(run, subject).map(action => action.until_outdone(run.changes, troubles, end))
    }
  }
}

// Moves, habits and easings.
fn first_day_moves(run: Run, end: Hour) -> List<Action> {
  claim every action in result { action.was_made(run.changes, end) }

  var found = List<Action>()
  for control in Control.all {
    moves = uncalled_for(run, control, end, [])
    found.append(moves + actions.habits(moves, end))
  }

  with_easings(found, run, end)
}

// A first day's suspects, and three more: hasty raises, her own part in a habit that Sam began, and
// not sparing a young sludge.
fn later_actions(run: Run, subject: Subject) -> List<Action> {
  proved require subject.hours().last <= run.now()
  claim every action in result { action.was_made(run.changes, subject.hours().last) }

  (end, readings) = (subject.hours().last, run.trace())
  var found = List<Action>(), young = List<Hour>()
  for hour in handover..end {
    if readings[hour].age < targets.youngest { young.push(hour) }
  }

  for control in Control.all {
    moves = uncalled_for(run, control, end, young)
    habits = actions.habits(moves, end)
    her_habits = actions.habits(moves.filter(move => move.is_her_move()), end)
    found.append(moves + habits + her_habits.filter(habit => not habits.has(habit)))
  }

  with_easings(found, run, end)
    + left_undone(run, subject)
    + actions.failures_to_spare(run.changes, readings, end)
}

// A control's moves, apart from those that an upset called for.
fn uncalled_for(run: Run, control: Control, end: Hour, young: [Hour]) -> List<Action> {
  claim every move in result { move.was_made(run.changes, end) }

  troubles = run.upsets_before(end)
  actions.moves(run.changes, control, end, troubles: troubles, young: young)
    .filter(move => not move.was_called_for(troubles))
}

// An easing that began at the usual setting, or below it, is among the moves already.
fn with_easings(take found: List<Action>, run: Run, end: Hour) -> List<Action> {
  proved require every action in found { action.was_made(run.changes, end) }
  claim every action in result { action.was_made(run.changes, end) }

  for easing in actions.easings(run.changes, run.upsets_before(end), end) {
    if not found.any(move => easing == Action { ..move, until: easing.until }) {
      found.push(easing)
    }
  }

  found
}

// Each control that was left as it was when an upset came or went, or the sludge came of age.
fn left_undone(run: Run, subject: Subject) -> List<Action> {
  proved require subject.hours().last <= run.now()
  claim every action in result { action.was_made(run.changes, subject.hours().last) }

  end = subject.hours().last
  var found = List<Action>()
  for upset in run.upsets_before(end) {
    invariant every action in found { action.was_made(run.changes, end) }

    left = actions.oversights(run.changes, upset, end)
    found.append(left.filter(oversight => not was_enough(run, subject, upset, oversight)))
  }

  if actions.overlong_rest(run.changes, run.trace(), end) is some(rest) { found.push(rest) }
  found
}

// Whether the setting that met an upset would have kept the water clear, if it had been held. Clear
// water can fail a test, so it's no excuse for a lab failure unless it would have passed as well.
fn was_enough(run: Run, subject: Subject, upset: Upset, oversight: Action) -> Bool {
  proved require oversight.slip is not :moved(_)
    and oversight.hour <= subject.hours().last <= run.now()

  was_changed = run.changes.any(
    change => change.control == oversight.control and oversight.hour < change.hour < upset.end()
  )
  if oversight.slip == :blower_mended or not was_changed { return false }
  held = actions.held(run.changes, oversight.control, oversight.hour, upset.end())
  if subject is :sample(assay, taken) {
    results = run.retest(assay, held, run.upsets, oversight.hour, taken)
    if results.any(point => point.taken == taken and point.value > assay.limit) { return false }
  }

  readings = run.replay(held, run.upsets, oversight.hour, subject.hours().last)
  subject.hours().cloudy_hours(readings.map(gauges => gauges.cloudiness)) == 0
}

// Large, long and recent actions are the likeliest.
fn likeliest(take found: List<Action>, hours: Period) -> List<Action> {
  claim every action in result { found.has(action) }

  // This is worked out in floats, which can't overflow, and are exact for any real action.
  found.sort_by(action => {
    size = (F64(action.actual) - F64(action.instead)).abs()
    percent = (100.0 * size / F64(action.control.most)).floor()
    hours_since = F64(max(hours.first - action.until, 0))
    (-100.0 * percent * F64(action.until - action.hour) / (12.0 + hours_since)).to_int_clamped()
  })

  found.truncate(most_actions)
  found
}

fn fair(found: [Action], run: Run, end: Hour) -> List<Action> {
  proved require end <= run.now()
  proved require every action in found { action.was_made(run.changes, end) }
  claim every action in result { Suspect.action(action).can_be_named(run, end) }

  last_young = run.trace()[..=end].find_last_where(gauges => gauges.age < targets.youngest) else -1
  found
    .filter(
      action => action.control != :removal or not action.was_too_low() or action.hour > last_young
    )
    .map(action => sparing(action, run))
}

// A raise of removal is replayed no higher than where it began, if the sludge was young then.
pub fn sparing(action: Action, run: Run) -> Action {
  is_raise = action.control == :removal and not action.was_too_low()
  was_young = action.hour <= run.now() and run.gauges_at(action.hour).age < targets.youngest
  if not (is_raise and was_young) { return action }
  had = controls.settings_at(run.changes, max(action.hour - 1, 0)).removal
  Action { ..action, instead: min(action.instead, had) }
}
