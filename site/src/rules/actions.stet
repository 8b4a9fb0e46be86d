// What she or Sam did to a control, or left undone, and what history would have been without it.
import ./advice { sparing_removal, storm_return }
import ./calendar { Hour }
import ./controls { Change, Control, Settings, are_in_order, settings_at }
import ./drags { Drag, is_beyond }
import ./plant { Gauges }
import ./shifts { handover }
import ./targets
import ./upsets { Upset, is_blower_out }

// What someone did, or the moment at which they did nothing.
pub type Slip =
  | moved(Drag)
  | habit
  | storm_came
  | blower_failed
  | blower_mended
  | came_of_age
  | took_over_young
  | fell_young

// From `hour`, a control was at `actual`. It could have stopped at `instead`, up to `until`.
pub data Action { slip: Slip, control: Control, hour: Hour, until: Hour, actual: Int, instead: Int }
  // A move went the same way from where it began as from `instead`, so undoing it alone can't turn
  // a charge of too much into one of too little.
  where if slip is :moved(drag) {
    (drag.first, drag.to) == (hour, actual) and (actual < drag.from) == (actual < instead)
  }

// Whose doing something is. An upset is nobody's.
pub type Owner = hers | sams | nobodys

// An action belongs to whoever was on shift when it began, so a habit that Sam began is his.
pub fn Action.owner(self) -> Owner {
  if @hour >= handover { :hers } else { :sams }
}

pub fn Action.was_too_low(self) -> Bool { @actual < @instead }

// An action isn't made up. A move's control really was set to `actual`, between its hour and `end`.
// A control that was left as it was stayed on that side of `instead` for as long as it's replayed.
pub spec fn Action.was_made(self, changes: [Change], end: Int) -> Bool {
  match @slip {
    :moved(_) => any change in changes {
      change.control == @control and change.value == @actual and @hour <= change.hour < end
    }
    :habit => true
    else => every change in changes {
      if change.control == @control and @hour < change.hour < @until {
        if @actual < @instead { change.value < @instead } else { change.value > @instead }
      }
    }
  }
}

// A move's replay runs from before the control reaches `actual` to the change that brings it back,
// or else to `end`. Removal that's down to 5% is back, wherever it was raised from.
spec fn Action.lasts_until_brought_back(self, changes: [Change], end: Int) -> Bool {
  @until == end or any back in changes {
    back.control == @control
      and back.hour == @until
      and (if @actual < @instead {
        back.value >= @instead
      } else {
        back.value <= @instead or (@control == :removal and back.value <= 5)
      })
      and any made in changes {
        made.control == @control and made.value == @actual and @hour <= made.hour <= @until
      }
  }
}

// The changes as they would have been without this action. Its control is only ever brought back to
// `instead`, so undoing a slow raise can't raise its first hours.
pub fn Action.undone(self, changes: [Change]) -> List<Change> {
  restated(restated(changes, @control, @hour), @control, @until).map(change => {
    is_astray = change.control == @control
      and @hour <= change.hour < @until
      and is_beyond(change.value, @instead, @was_too_low())
    Change { ..change, value: if is_astray { @instead } else { change.value } }
  })
}

// The changes as they would have been if a control hadn't been touched between two hours.
pub fn held(changes: [Change], control: Control, from: Hour, until: Hour) -> List<Change> {
  restated(changes, control, until)
    .filter(change => change.control != control or not (from < change.hour < until))
}

// Adds a change that sets a control to where it already stands, for a replay to start or end at.
fn restated(changes: [Change], control: Control, hour: Hour) -> List<Change> {
  repeat = Change { hour, control, value: settings_at(changes, hour).get(control) }
  (changes + [repeat]).sorted_by(change => change.hour)
}

// A drag as an action, to be replayed at `instead` up to `until`.
fn move_of(drag: Drag, control: Control, instead: Int, until: Hour) -> Action {
  proved require drag.is_down() == (drag.to < instead)

  Action { slip: :moved(drag), control, hour: drag.first, until, actual: drag.to, instead }
}

// A move's replay can end in four ways, which the next four functions give in turn:
// - a move away from the usual setting ends when its control is brought all the way back;
// - an easing ends when it's taken back, or sooner if its upset's remedy is no longer wanted;
// - a move that's undone alone ends at the next change of its control, even a step back;
// - for a lab failure, a move of hers also ends when she outdoes it.

// Each time before `end` that a control was moved away from its usual setting. A move answers for
// any fiddling before it's brought back. In the hours that are `young`, even the usual removal is
// too much, so any raise past sparing is a move.
pub fn moves(
  changes: [Change],
  control: Control,
  end: Hour,
  troubles: [Upset] = [],
  young: [Hour] = [],
) -> List<Action> {
  proved require are_in_order(changes)
  claim every move in result { move.was_made(changes, end) }
  claim every move in result { move.lasts_until_brought_back(changes, end) }

  usual = Settings {}.get(control)
  own = changes.filter(change => change.control == control and change.hour < end)
  var found = List<Action>()
  for drag in drags.of(own, usual, troubles) {
    is_hasty = control == :removal and not drag.is_down() and young.has(drag.first)
    proper = if is_hasty { sparing_removal } else { usual }

    // Only what goes past both the proper setting and the drag's own start is astray.
    astray_past = if drag.is_down() { min(drag.from, proper) } else { max(drag.from, proper) }
    if is_beyond(drag.to, astray_past, drag.is_down()) {
      instead = if is_hasty { drag.from } else { astray_past }
      found.push(move_of(drag, control, instead, drag.brought_back(own, astray_past) else end))
    }
  }

  found
}

// Each time before `end` that an upset's remedy was lowered while it lasted, to whatever setting.
pub fn easings(changes: [Change], troubles: [Upset], end: Hour) -> List<Action> {
  proved require are_in_order(changes)
  claim every easing in result { easing.was_made(changes, end) }

  var found = List<Action>()
  for upset in troubles {
    control = upset.remedy()
    own = changes.filter(change => change.control == control and change.hour < end)
    start = settings_at(own.filter(change => change.hour < upset.start), end).get(control)
    for drag in drags.of(own.filter(change => upset.is_on(change.hour)), start, troubles) {
      if not drag.is_down() { continue }
      taken_back = drag.brought_back(own, drag.from) else end

      // The air that suits one blower would tear the flocs once there are two again.
      no_longer_wanted = if control == :air {
        upset.end()
      } else {
        next_forecast(troubles, drag.first) else end
      }

      found.push(move_of(drag, control, drag.from, min(taken_back, no_longer_wanted)))
    }
  }

  found
}

// The same move, with its control left where it was, and every later change kept.
pub fn Action.alone(self, changes: [Change], troubles: [Upset], end: Hour) -> Action {
  proved require @slip is :moved(_)

  :moved(drag) = @slip else never
  next_change = changes.first_where(
    later => later.control == @control and drag.last < later.hour < end
  )?.hour else end
  was_pumping_hard = @control == :return_flow and drag.from > Settings {}.return_flow
  no_longer_wanted = if was_pumping_hard { next_forecast(troubles, @hour) else end } else { end }
  move_of(drag, @control, drag.from, min(next_change, no_longer_wanted))
}

// The same action, but if it's a move of hers, it ends at her next that goes as far the same way.
// Otherwise a nudge would answer for whatever she did afterward.
pub fn Action.until_outdone(self, changes: [Change], troubles: [Upset], end: Hour) -> Action {
  proved require are_in_order(changes)
  claim result == Action { ..self, until: result.until } and result.until <= @until
  claim @is_her_move() or result == self

  :moved(drag) = @slip else return self
  if not @is_her_move() { return self }
  since = changes.filter(change => change.control == @control and @hour <= change.hour < end)
  outdone = drags.of(since, drag.from, troubles)
    .first_where(later => later.first > @hour and later.outdoes(drag))
  Action { ..self, until: min(@until, outdone?.first else @until) }
}

// A high return flow isn't replayed past this hour. Each storm calls for its own answer, and it's
// no lesson that the pump could have been left running since the last one.
fn next_forecast(troubles: [Upset], hour: Hour) -> Hour? {
  troubles
    .filter(upset => upset.kind is :storm(_) and upset.known_from() > hour)
    .map(upset => upset.known_from())
    .min()
}

pub fn Action.is_her_move(self) -> Bool { @slip is :moved(_) and @owner() == :hers }

// Whether it's a move of hers for which an upset, or an earlier move, would tend to get the blame.
pub fn Action.is_easily_masked(self, changes: [Change], troubles: [Upset]) -> Bool {
  @is_her_move() and (@eases_off(troubles) or @is_repeat(changes))
}

fn Action.is_repeat(self, changes: [Change]) -> Bool {
  var from = Settings {}.get(@control)
  for change in changes.filter(change => change.control == @control and change.hour < @hour) {
    if is_beyond(change.value, from, @was_too_low()) { return true }
    from = change.value
  }

  false
}

fn Action.eases_off(self, troubles: [Upset]) -> Bool {
  @was_too_low() and troubles.any(upset => upset.remedy() == @control and upset.is_on(@hour))
}

// A control's repeated moves to one side, taken as one action. Each alone may do little harm.
pub fn habits(control_moves: [Action], end: Hour) -> List<Action> {
  claim every habit in result { habit.slip == :habit }

  [true, false].filter_map(is_low => {
    alike = control_moves.filter(move => move.was_too_low() == is_low)
    if alike.size < 2 { return none }

    // One that began with a hasty raise is replayed where that began, as the raise is.
    usual = Settings {}.get(alike[0].control)
    instead = if is_low { usual } else { min(usual, alike[0].instead) }
    reached = alike.map(move => move.actual)
    furthest = try (if is_low { reached.min() } else { reached.max() })
    Action { ..alike[0], slip: :habit, until: end, actual: furthest, instead }
  })
}

// Turning the air up while a blower is out is right. The slip would be to leave it up afterward.
pub fn Action.was_called_for(self, troubles: [Upset]) -> Bool {
  @control == :air and not @was_too_low() and is_blower_out(troubles, @hour)
}

// What an upset called for, and nobody did.
pub fn oversights(changes: [Change], upset: Upset, end: Hour) -> List<Action> {
  claim every oversight in result { oversight.slip is not :moved(_) and oversight.hour < end }
  claim every oversight in result { oversight.was_made(changes, end) }

  (hour, until) = (upset.start, upset.end())
  (before, after) = (settings_at(changes, hour), settings_at(changes, until))
  var found = List<Action>()
  if upset.kind == :blower_failure {
    found.push(Action {
      slip: :blower_failed,
      control: :air,
      hour,
      until,
      actual: before.air,
      instead: 100,
    })

    instead = min(after.air, Settings {}.air)
    found.push(Action {
      slip: :blower_mended,
      control: :air,
      hour: until,
      until: end,
      actual: after.air,
      instead,
    })
  } else {
    actual = before.return_flow
    instead = if actual < storm_return { storm_return } else { Control.return_flow.most }
    found.push(Action { slip: :storm_came, control: :return_flow, hour, until, actual, instead })
  }

  found
    .filter(action => action.actual != action.instead and action.hour < end)
    .map(action => action.until_put_right(changes))
}

// An oversight ends when its control is put right, or its replay would undo later moves as well.
fn Action.until_put_right(self, changes: [Change]) -> Action {
  claim result == Action { ..self, until: result.until }
  claim if @slip is not :moved(_) { result.was_made(changes, result.until) }

  var until = @until
  for change in changes {
    is_right = change.control == @control and not is_beyond(change.value, @instead, @was_too_low())
    if is_right and @hour < change.hour < until { until = change.hour }
  }

  Action { ..self, until }
}

// Sparing a young sludge is right, but not after it has reached its target.
pub fn overlong_rest(changes: [Change], readings: [Gauges], end: Hour) -> Action? {
  require end <= readings.size
  claim if result is some(rest) { rest.was_made(changes, end) }

  hour = (try readings[..end].find_last_where(gauges => gauges.age < targets.youngest)) + 1
  (actual, instead) = (settings_at(changes, hour).removal, Settings {}.removal)
  if hour >= end or actual >= instead { return none }
  rest = Action { slip: :came_of_age, control: :removal, hour, until: end, actual, instead }
  rest.until_put_right(changes)
}

// Each time before `end` that she was faced with a young sludge, and didn't spare it.
pub fn failures_to_spare(changes: [Change], readings: [Gauges], end: Hour) -> List<Action> {
  require end <= readings.size
  claim every failure in result { failure.was_made(changes, end) }

  var found = List<Action>(), was_young = false
  for hour in handover..end {
    is_young = readings[hour].age < targets.youngest
    if is_young and not was_young {
      slip: Slip = if hour == handover { :took_over_young } else { :fell_young }
      (actual, instead) = (settings_at(changes, hour).removal, sparing_removal)
      left = Action { slip, control: :removal, hour, until: end, actual, instead }
      if actual > instead { found.push(left.until_put_right(changes)) }
    }

    was_young = is_young
  }

  found
}
