// What might have led to a cloudy spell, and what history would have been without each.
import ./advice { sparing_removal, storm_return }
import ./calendar { Hour }
import ./controls { Change, Control, Settings, are_in_order, settings_at }
import ./plant { Gauges }
import ./shifts { handover }
import ./targets
import ./upsets { Upset, is_blower_out }

// Changes this many hours apart or less, in one direction, are one slow drag of a slider.
const drag_hours = 6

// What someone did, or the moment at which they did nothing.
pub type Slip =
  | moved(from: Int)
  | habit
  | storm_came
  | blower_failed
  | blower_mended
  | came_of_age
  | took_over_young
  | fell_young

// From `hour`, a control was at `actual`. It could have stopped at `instead`, up to `until`.
pub data Action { slip: Slip, control: Control, hour: Hour, until: Hour, actual: Int, instead: Int }
  // A move went the same way from where it began as from `instead`, so undoing it alone can't turn
  // a charge of too much into one of too little.
  where if slip is :moved(from) { (actual < from) == (actual < instead) }

pub fn Action.was_too_low(self) -> Bool { @actual < @instead }

// An action isn't made up. A move's control really was set to `actual`, between its hour and `end`.
// A control that was left as it was stayed on that side of `instead` for as long as it's replayed.
pub spec fn Action.was_made(self, changes: [Change], end: Int) -> Bool {
  match @slip {
    :moved(_) => any change in changes {
      change.control == @control and change.value == @actual and @hour <= change.hour < end
    }
    :habit => true
    else => every change in changes {
      if change.control == @control and @hour < change.hour < @until {
        if @actual < @instead { change.value < @instead } else { change.value > @instead }
      }
    }
  }
}

// A move's replay runs from before the control reaches `actual` to the change that brings it back,
// or else to `end`. Removal that's down to 5% is back, wherever it was raised from.
spec fn Action.lasts_until_brought_back(self, changes: [Change], end: Int) -> Bool {
  @until == end or any back in changes {
    back.control == @control
      and back.hour == @until
      and (if @actual < @instead {
        back.value >= @instead
      } else {
        back.value <= @instead or (@control == :removal and back.value <= 5)
      })
      and any made in changes {
        made.control == @control and made.value == @actual and @hour <= made.hour <= @until
      }
  }
}

// The changes as they would have been without this action. Its control is only ever brought back to
// `instead`, so undoing a slow raise can't raise its first hours.
pub fn Action.undone(self, changes: [Change]) -> List<Change> {
  restated(restated(changes, @control, @hour), @control, @until).map(change => {
    is_astray = change.control == @control
      and @hour <= change.hour < @until
      and is_beyond(change.value, @instead, @was_too_low())
    Change { ..change, value: if is_astray { @instead } else { change.value } }
  })
}

// The changes as they would have been if a control hadn't been touched between two hours.
pub fn held(changes: [Change], control: Control, from: Hour, until: Hour) -> List<Change> {
  restated(changes, control, until)
    .filter(change => change.control != control or not (from < change.hour < until))
}

// Adds a change that sets a control to where it already stands, for a replay to start or end at.
fn restated(changes: [Change], control: Control, hour: Hour) -> List<Change> {
  repeat = Change { hour, control, value: settings_at(changes, hour).get(control) }
  (changes + [repeat]).sorted_by(change => change.hour)
}

// Each time before `end` that a control was moved away from its usual setting. A move lasts until
// the control is brought all the way back, so it answers for any fiddling in between. In the hours
// that are `young`, even the usual removal is too much, so any raise past sparing is a move.
pub fn moves(
  changes: [Change],
  control: Control,
  end: Hour,
  troubles: [Upset] = [],
  young: [Hour] = [],
) -> List<Action> {
  proved require are_in_order(changes)
  claim every move in result { move.was_made(changes, end) }
  claim every move in result { move.lasts_until_brought_back(changes, end) }

  usual = Settings {}.get(control)
  own = changes.filter(change => change.control == control and change.hour < end)
  var found = List<Action>(), from = usual
  for step in drags(own, usual, troubles) {
    is_cut = step.value < from
    is_hasty = control == :removal and not is_cut and young.has(step.hour)
    harmless = if is_hasty { sparing_removal } else { usual }
    mark = if is_cut { min(from, harmless) } else { max(from, harmless) }
    if is_beyond(step.value, mark, is_cut) {
      instead = if is_hasty { from } else { mark }

      // The way back can be a drag too, which is dated hours before it gets there.
      drag_end =
        own.find_where(change => change.hour >= step.hour and change.value == step.value) else never
      until = own[drag_end..].first_where(later => not is_beyond(later.value, mark, is_cut))?.hour
        else end
      found.push(Action {
        slip: :moved(from),
        control,
        hour: step.hour,
        until,
        actual: step.value,
        instead,
      })
    }

    from = step.value
  }

  found
}

// Each time before `end` that an upset's remedy was lowered while it lasted, to whatever setting.
pub fn easings(changes: [Change], troubles: [Upset], end: Hour) -> List<Action> {
  proved require are_in_order(changes)
  claim every easing in result { easing.was_made(changes, end) }

  var found = List<Action>()
  for upset in troubles {
    control = upset.remedy()
    own = changes.filter(change => change.control == control and change.hour < end)
    var from = settings_at(own.filter(change => change.hour < upset.start), end).get(control)
    for step in drags(own.filter(change => upset.is_on(change.hour)), from, troubles) {
      (hour, actual) = (step.hour, step.value)
      if actual < from {
        restored =
          own.first_where(later => later.hour > hour and later.value >= from)?.hour else end

        // The air that suits one blower would tear the flocs once there are two again.
        limit = if control == :air { upset.end() } else { next_forecast(troubles, hour) else end }
        until = min(restored, limit)
        found.push(Action { slip: :moved(from), control, hour, until, actual, instead: from })
      }

      from = actual
    }
  }

  found
}

// A high return flow isn't replayed past this hour. Each storm calls for its own answer, and it's
// no lesson that the pump could have been left running since the last one.
fn next_forecast(troubles: [Upset], hour: Hour) -> Hour? {
  troubles
    .filter(upset => upset.kind is :storm(_) and upset.known_from() > hour)
    .map(upset => upset.known_from())
    .min()
}

pub fn Action.is_her_move(self) -> Bool { @slip is :moved(_) and @hour >= handover }

// Whether it's a move of hers for which an upset, or an earlier move, would tend to get the blame.
pub fn Action.is_easily_masked(self, changes: [Change], troubles: [Upset]) -> Bool {
  @is_her_move() and (@eases_off(troubles) or @is_repeat(changes))
}

fn Action.is_repeat(self, changes: [Change]) -> Bool {
  var from = Settings {}.get(@control)
  for change in changes.filter(change => change.control == @control and change.hour < @hour) {
    if is_beyond(change.value, from, @was_too_low()) { return true }
    from = change.value
  }

  false
}

fn Action.eases_off(self, troubles: [Upset]) -> Bool {
  @was_too_low() and troubles.any(upset => upset.remedy() == @control and upset.is_on(@hour))
}

// The same move, to be undone alone: its control stays where it was until it's next moved.
pub fn Action.alone(self, changes: [Change], troubles: [Upset], end: Hour) -> Action {
  proved require @slip is :moved(_) and @was_made(changes, end)

  :moved(from) = @slip else never
  since = changes.filter(change => change.control == @control and @hour <= change.hour < end)
  drag_end = since.find_where(change => change.value == @actual) else never
  var until = since.get(drag_end + 1)?.hour else end
  if @control == :return_flow and from > Settings {}.return_flow {
    until = min(until, next_forecast(troubles, @hour) else end)
  }

  Action { ..self, until, instead: from }
}

// The same action, but if it's a move of hers, it ends at her next that goes as far the same way.
// Otherwise a nudge would answer for whatever she did afterward.
pub fn Action.until_outdone(self, changes: [Change], troubles: [Upset], end: Hour) -> Action {
  proved require are_in_order(changes)
  claim result == Action { ..self, until: result.until } and result.until <= @until
  claim @is_her_move() or result == self

  :moved(start) = @slip else return self
  if not @is_her_move() { return self }
  size = i128(@actual) - i128(start)
  since = changes.filter(change => change.control == @control and @hour <= change.hour < end)
  var from = start
  for step in drags(since, start, troubles) {
    stride = i128(step.value) - i128(from)
    is_as_far = if @was_too_low() { stride <= size } else { stride >= size }
    if step.hour > @hour and is_as_far { return Action { ..self, until: min(@until, step.hour) } }
    from = step.value
  }

  self
}

// A control's repeated moves to one side, taken as one action. Each alone may do little harm.
pub fn habits(control_moves: [Action], end: Hour) -> List<Action> {
  claim every habit in result { habit.slip == :habit }

  [true, false].filter_map(is_low => {
    alike = control_moves.filter(move => move.was_too_low() == is_low)
    if alike.size < 2 { return none }

    // One that began with a hasty raise is replayed where that began, as the raise is.
    usual = Settings {}.get(alike[0].control)
    instead = if is_low { usual } else { min(usual, alike[0].instead) }
    reached = alike.map(move => move.actual)
    furthest = try (if is_low { reached.min() } else { reached.max() })
    Action { ..alike[0], slip: :habit, until: end, actual: furthest, instead }
  })
}

fn is_beyond(value: Int, mark: Int, is_downward: Bool) -> Bool {
  if is_downward { value < mark } else { value > mark }
}

// Joins one control's changes into drags, each with its first hour and its last value. A drag of
// the air ends when a blower fails or is mended, since what's right before that is wrong after.
fn drags(changes: [Change], start: Int, troubles: [Upset]) -> List<Change> {
  proved require are_in_order(changes)
  claim every drag in result {
    any change in changes { change.value == drag.value and change.hour >= drag.hour }
  }

  var joined = List<Change>(), value = start, direction = 0, last_hour: Hour = 0
  for change in changes {
    heading = if change.value > value { 1 } else if change.value < value { -1 } else { 0 }
    is_cut_short = change.control == :air
      and is_blower_out(troubles, last_hour) != is_blower_out(troubles, change.hour)
    is_same_drag = heading == direction and change.hour - last_hour <= drag_hours
    if not joined.is_empty() and is_same_drag and not is_cut_short {
      joined[joined.size - 1].value = change.value
    } else {
      joined.push(change)
    }

    (value, direction, last_hour) = (change.value, heading, change.hour)
  }

  joined
}

// Turning the air up while a blower is out is right. The slip would be to leave it up afterward.
pub fn Action.was_called_for(self, troubles: [Upset]) -> Bool {
  @control == :air and not @was_too_low() and is_blower_out(troubles, @hour)
}

// What an upset called for, and nobody did.
pub fn oversights(changes: [Change], upset: Upset, end: Hour) -> List<Action> {
  claim every oversight in result { oversight.slip is not :moved(_) and oversight.hour < end }
  claim every oversight in result { oversight.was_made(changes, end) }

  (hour, until) = (upset.start, upset.end())
  (before, after) = (settings_at(changes, hour), settings_at(changes, until))
  var found = List<Action>()
  if upset.kind == :blower_failure {
    found.push(Action {
      slip: :blower_failed,
      control: :air,
      hour,
      until,
      actual: before.air,
      instead: 100,
    })

    instead = min(after.air, Settings {}.air)
    found.push(Action {
      slip: :blower_mended,
      control: :air,
      hour: until,
      until: end,
      actual: after.air,
      instead,
    })
  } else {
    actual = before.return_flow
    instead = if actual < storm_return { storm_return } else { Control.return_flow.most }
    found.push(Action { slip: :storm_came, control: :return_flow, hour, until, actual, instead })
  }

  found
    .filter(action => action.actual != action.instead and action.hour < end)
    .map(action => action.until_put_right(changes))
}

// An oversight ends when its control is put right, or its replay would undo later moves as well.
fn Action.until_put_right(self, changes: [Change]) -> Action {
  claim result == Action { ..self, until: result.until }
  claim if @slip is not :moved(_) { result.was_made(changes, result.until) }

  var until = @until
  for change in changes {
    is_right = change.control == @control and not is_beyond(change.value, @instead, @was_too_low())
    if is_right and @hour < change.hour < until { until = change.hour }
  }

  Action { ..self, until }
}

// Sparing a young sludge is right, but not after it has reached its target.
pub fn overlong_rest(changes: [Change], readings: [Gauges], end: Hour) -> Action? {
  require end <= readings.size
  claim if result is some(rest) { rest.was_made(changes, end) }

  hour = (try readings[..end].find_last_where(gauges => gauges.age < targets.youngest)) + 1
  (actual, instead) = (settings_at(changes, hour).removal, Settings {}.removal)
  if hour >= end or actual >= instead { return none }
  rest = Action { slip: :came_of_age, control: :removal, hour, until: end, actual, instead }
  rest.until_put_right(changes)
}

// Each time before `end` that she was faced with a young sludge, and didn't spare it.
pub fn failures_to_spare(changes: [Change], readings: [Gauges], end: Hour) -> List<Action> {
  require end <= readings.size
  claim every failure in result { failure.was_made(changes, end) }

  var found = List<Action>(), was_young = false
  for hour in handover..end {
    is_young = readings[hour].age < targets.youngest
    if is_young and not was_young {
      slip: Slip = if hour == handover { :took_over_young } else { :fell_young }
      (actual, instead) = (settings_at(changes, hour).removal, sparing_removal)
      left = Action { slip, control: :removal, hour, until: end, actual, instead }
      if actual > instead { found.push(left.until_put_right(changes)) }
    }

    was_young = is_young
  }

  found
}
