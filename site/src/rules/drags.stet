// A slider that's moved a little at a time, and the hours at which it's next put somewhere else.
import ./calendar { Hour }
import ./controls { Change, are_in_order }
import ./upsets { Upset, is_blower_out }

// Changes this many hours apart or less, in one direction, are one slow drag.
const drag_hours = 6

// One or more changes that took a control from one setting to another. `first` and `last` are the
// hours of its first change and its last.
pub data Drag { first: Hour, last: Hour, from: Int, to: Int } where first <= last

pub fn Drag.is_down(self) -> Bool { @to < @from }

// Whether it goes the same way as another, and by at least as much.
pub fn Drag.outdoes(self, other: Drag) -> Bool {
  if other.is_down() { @stride() <= other.stride() } else { @stride() >= other.stride() }
}

fn Drag.stride(self) -> i128 { i128(@to) - i128(@from) }

// The hour of the first of its control's `changes` that takes it back to a setting, or beyond.
pub fn Drag.brought_back(self, changes: [Change], setting: Int) -> Hour? {
  changes.first_where(
    later => later.hour > @last and not is_beyond(later.value, setting, @is_down())
  )?.hour
}

pub fn is_beyond(value: Int, setting: Int, is_downward: Bool) -> Bool {
  if is_downward { value < setting } else { value > setting }
}

// Joins the changes of one control, which stood at `start` before them. A drag of the air ends when
// a blower fails or is mended, since what's right before that is wrong after.
pub fn of(changes: [Change], start: Int, troubles: [Upset]) -> List<Drag> {
  proved require are_in_order(changes)
  claim every drag in result {
    any change in changes { change.value == drag.to and change.hour == drag.last }
  }

  var joined = List<Drag>()
  for change in changes {
    if edit joined.last() is some(drag) and drag.runs_on_to(change, troubles) {
      drag = Drag { ..drag, last: change.hour, to: change.value }
    } else {
      from = joined.last()?.to else start
      joined.push(Drag { first: change.hour, last: change.hour, from, to: change.value })
    }
  }

  joined
}

fn Drag.runs_on_to(self, change: Change, troubles: [Upset]) -> Bool {
  if not is_beyond(change.value, @to, @is_down()) or change.hour - @last > drag_hours {
    return false
  }

  change.control != :air or is_blower_out(troubles, @last) == is_blower_out(troubles, change.hour)
}
