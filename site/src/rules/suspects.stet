// Gathers the suspects that an explanation tries, and keeps the rule about young sludge among them.
import ./actions { Action, Owner }
import ./calendar { Hour }
import ./controls { Change, Control }
import ./lab { Assay }
import ./run { Run }
import ./shifts { handover }
import ./spells { Spell }
import ./targets
import ./upsets { Upset }

// Each replay takes time, so of a restless operator's actions only the likeliest are tried.
const most_actions = 24

pub type Suspect = action(Action) | upset(Upset)

pub fn Suspect.hour(self) -> Hour {
  match self {
    :action(action) => action.hour
    :upset(upset) => upset.start
  }
}

pub fn Suspect.owner(self) -> Owner {
  match self {
    :action(action) => action.owner()
    :upset(_) => :nobodys
  }
}

pub fn Suspect.keeps_sludge_in(self) -> Bool {
  self is :action(action) and action.control != :removal and not action.was_too_low()
}

pub fn Suspect.raises_return_flow(self) -> Bool {
  self is :action(action) and action.control == :return_flow and action.actual > action.instead
}

// Rewrites history as it would have been without this.
pub fn Suspect.undo(self, edit changes: List<Change>, edit troubles: List<Upset>) {
  match self {
    :action(action) => changes = action.undone(changes)
    :upset(upset) => troubles.retain(other => other != upset)
  }
}

// Hindsight is advice too. So nobody is told that they should have removed more sludge, if its age
// was below target at any hour from their action to the end of the spell's onset. And if it was
// young when they acted, they aren't shown more removal than it already had.
spec fn Suspect.is_fair(self, run: Run, onset: Spell) -> Bool {
  :action(action) = self else return true
  if action.control != :removal { return true }
  had = controls.setting_at(run.changes, :removal, max(action.hour - 1, 0))
  every hour in action.hour..=min(onset.last, run.now()) {
    if run.gauges_at(hour).age < 5.0 {
      action.instead <= action.actual and (hour > action.hour or action.instead <= had)
    }
  }
}

// Nor is anyone charged with a move that they didn't make, or a delay that they had put right.
pub spec fn Suspect.can_be_named(self, run: Run, onset: Spell) -> Bool {
  @is_fair(run, onset) and if self is :action(action) { action.was_made(run.changes, onset.last) }
}

// An old lesson mustn't be read as advice for a sludge that has since become too young. So it gets
// a warning if its replay removes more than was removed then, or than is being removed now.
pub fn Suspect.needs_warning(self, run: Run) -> Bool {
  claim result
    == (run.gauges().age < 5.0
      and self is :action(action)
      and action.control == :removal
      and (action.instead > action.actual or action.instead > run.settings().removal))

  :action(action) = self else return false
  run.gauges().age < targets.youngest
    and action.control == :removal
    and action.instead > min(action.actual, run.settings().removal)
}

// The suspects for some hours of cloudy water, or for the hour of a sample that `failed` a test.
pub fn lineup(run: Run, onset: Spell, failed: Assay? = none) -> List<Suspect> {
  proved require onset.last <= run.now()
  claim every suspect in result { suspect.can_be_named(run, onset) }

  troubles = troubles_before(run, onset)
  found = likeliest(actions_before(run, troubles, onset, failed: failed), onset)
  troubles.map(upset => Suspect.upset(upset))
    + fair(found, run, onset).map(action => Suspect.action(action))
}

pub fn troubles_before(run: Run, onset: Spell) -> List<Upset> {
  run.upsets.filter(upset => upset.start < onset.last)
}

fn actions_before(
  run: Run,
  troubles: [Upset],
  onset: Spell,
  failed: Assay? = none,
) -> List<Action> {
  proved require onset.last <= run.now()
  claim every action in result { action.was_made(run.changes, onset.last) }

  var found = List<Action>(), young = List<Hour>()
  for hour in handover..onset.last {
    if onset.is_later and run.gauges_at(hour).age < targets.youngest { young.push(hour) }
  }

  for control in Control.all {
    moves = actions.moves(run.changes, control, onset.last, troubles: troubles, young: young)
      .filter(move => not move.was_called_for(troubles))
    habits = actions.habits(moves, onset.last)
    found.append(moves + habits)

    // Her part in a habit that Sam began would otherwise be left out for his first move.
    if onset.is_later {
      own = actions.habits(moves.filter(move => move.is_her_move()), onset.last)
      found.append(own.filter(habit => not habits.has(habit)))
    }
  }

  // An easing that began at the usual setting, or below it, is among the moves already.
  for easing in actions.easings(run.changes, troubles, onset.last) {
    if not found.any(move => easing == Action { ..move, until: easing.until }) {
      found.push(easing)
    }
  }

  for upset in troubles {
    invariant every action in found { action.was_made(run.changes, onset.last) }

    oversights = actions.oversights(run.changes, upset, onset.last)
    found.append(
      oversights.filter(oversight => not was_enough(run, onset, upset, oversight, failed))
    )
  }

  if actions.overlong_rest(run.changes, run.trace(), onset.last) is some(rest) { found.push(rest) }

  if onset.is_later {
    found.append(actions.failures_to_spare(run.changes, run.trace(), onset.last))
  }

  if failed is none { return found }
  found.map(action => action.until_outdone(run.changes, troubles, onset.last))
}

// Whether the setting that met an upset would have kept the water clear, if it had been held. Clear
// water can fail a test, so it's no excuse for a lab failure unless it would have passed as well.
fn was_enough(run: Run, onset: Spell, upset: Upset, oversight: Action, failed: Assay?) -> Bool {
  proved require oversight.slip is not :moved(_) and oversight.hour <= onset.last <= run.now()

  was_changed = run.changes.any(
    change => change.control == oversight.control and oversight.hour < change.hour < upset.end()
  )
  if oversight.slip == :blower_mended or not was_changed { return false }
  held = actions.held(run.changes, oversight.control, oversight.hour, upset.end())
  if failed is some(assay) {
    results = run.retest(assay, held, run.upsets, oversight.hour, onset.last)
    if results.any(point => point.taken == onset.last and point.value > assay.limit) {
      return false
    }
  }

  readings = run.replay(held, run.upsets, oversight.hour, onset.last)
  onset.cloudy_hours(readings.map(gauges => gauges.cloudiness)) == 0
}

// Large, long and recent actions are the likeliest.
fn likeliest(take actions: List<Action>, onset: Spell) -> List<Action> {
  claim every action in result { actions.has(action) }

  // This is worked out in floats, which can't overflow, and are exact for any real action.
  actions.sort_by(action => {
    size = (F64(action.actual) - F64(action.instead)).abs()
    percent = (100.0 * size / F64(action.control.most)).floor()
    hours_since = F64(max(onset.first - action.until, 0))
    (-100.0 * percent * F64(action.until - action.hour) / (12.0 + hours_since)).to_int_clamped()
  })

  actions.truncate(most_actions)
  actions
}

fn fair(actions: [Action], run: Run, onset: Spell) -> List<Action> {
  proved require onset.last <= run.now()
  proved require every action in actions { action.was_made(run.changes, onset.last) }
  claim every action in result { Suspect.action(action).can_be_named(run, onset) }

  last_young =
    run.trace()[..=onset.last].find_last_where(gauges => gauges.age < targets.youngest) else -1
  actions
    .filter(
      action => action.control != :removal or not action.was_too_low() or action.hour > last_young
    )
    .map(action => sparing(action, run))
}

// A raise of removal is replayed no higher than where it began, if the sludge was young then.
pub fn sparing(action: Action, run: Run) -> Action {
  is_raise = action.control == :removal and not action.was_too_low()
  was_young = action.hour <= run.now() and run.gauges_at(action.hour).age < targets.youngest
  if not (is_raise and was_young) { return action }
  had = controls.settings_at(run.changes, max(action.hour - 1, 0)).removal
  Action { ..action, instead: min(action.instead, had) }
}
