// Puts a cloudy day's causes in order, with the one to learn from first.
import ./causes { Cause }
import ./shifts { handover }
import ./spells { Day }

// Nothing from before the handover comes ahead of an action of hers that clears a later day.
pub spec fn has_sam_behind(causes: [Cause]) -> Bool {
  every i, cause in causes {
    every earlier in 0..i {
      if cause.findings.has(:her_action_clears_later_day)
          and causes[earlier].suspect is :action(action) {
        action.hour >= handover
      }
    }
  }
}

// Why a cause comes first. Each step works on the order that the one before it left.
pub fn in_order(take causes: List<Cause>, day: Day) -> List<Cause> {
  claim every cause in result {
    any given in causes { identical(cause, given) }
  }

  claim has_sam_behind(result)

  // 1. The general order, which looks at each cause by itself.
  causes.sort_by(rank)

  // 2. A masked move passes what would have masked it. How far it goes depends on what's ahead of
  // it, so that can't be part of its rank.
  lift_masked_moves(edit causes)

  // 3. Of causes that teach the same lesson, the first stays. This follows the lift, so that it's
  // the masked move that stays, and not the action that masked it.
  distinct = without_repeats(causes, day)

  // 4. What she could have done to clear a later day passes Sam. This comes last, since it's only
  // about what she reads first, and mustn't change which causes are left out.
  ahead_of_sam(distinct)
}

// Leading causes come first. Then a single move comes before an oversight, a habit, and what nobody
// could help. Of two that explain about as much, the later is the one that tipped the plant over.
// Of two replays of one move, the better is the one that leaves its control where it was.
pub fn rank(cause: Cause) -> (Bool, Int, Int, Int, Bool) {
  leads = cause.has_most_of_day() or cause.shows(:her_move_clears_opening)
  kind = match cause.suspect {
    :action(action) if action.slip is :moved(_) => 0
    :action(action) if action.slip != :habit => 1
    :action(_) => 2
    :upset(_) => 3
  }

  fifths = (cause.share * 5.0).round().to_int_clamped(0, 5)
  is_swing =
    cause.suspect is :action(move) and move.slip is :moved(drag) and move.instead != drag.from
  (not leads, kind, -fifths, -cause.suspect.hour(), is_swing)
}

// Lifts each masked move that clears the day, until only her actions on other controls are ahead of
// it. The latest is lifted last, and so ends up first.
fn lift_masked_moves(edit causes: List<Cause>) {
  claim is_permutation(causes, old causes)
  claim never panics

  masked = causes.filter(cause => cause.shows(:masked_move_clears_day)).reversed()
  for lifted in masked.sorted_by(cause => cause.suspect.hour()) {
    invariant is_permutation(causes, old causes)

    :action(move) = lifted.suspect else never
    from = causes.find_where(cause => cause.suspect == lifted.suspect) else never
    to = causes[..from].find_where(cause => {
      cause.suspect.owner() != :hers
        or (cause.suspect is :action(action) and action.control == move.control)
    })

    causes.insert(to else from, causes.remove(from))
  }
}

fn without_repeats(take causes: List<Cause>, day: Day) -> List<Cause> {
  claim every cause in result {
    any given in causes { identical(cause, given) }
  }

  var kept = List<Cause>()
  for cause in take causes {
    if not kept.any(higher => stands_for(higher, cause, day)) { kept.push(cause) }
  }

  kept
}

// Whether naming one cause leaves no need to name another that's behind it.
fn stands_for(higher: Cause, lower: Cause, day: Day) -> Bool {
  (:action(named), :action(other)) = (higher.suspect, lower.suspect) else return false
  if named.control != other.control { return false }

  // On a later day, nothing of Sam's stands for her action, and nor does one that did less.
  if day is :later(_) and named.owner() == :sams and other.owner() == :hers { return false }
  if lower.shows(:her_action_clears_later_day) and not higher.shows(:her_action_clears_later_day) {
    return false
  }

  // An earlier action can still be the greater cause, or have cleared the day without undoing this.
  if higher.shows(:masked_move_clears_day) and other.hour < named.hour {
    clears_by_itself = lower.shows(:masked_move_clears_day) and other.until <= named.hour
    return higher.has_most_of_day() and not clears_by_itself
  }

  if other.is_her_move() and other.hour > named.hour { return false }
  named.was_too_low() == other.was_too_low()
}

// Moves each action of hers that clears a later day up ahead of Sam's first cause.
fn ahead_of_sam(causes: [Cause]) -> List<Cause> {
  claim is_permutation(result, causes) and has_sam_behind(result)

  first = causes.find_where(cause => cause.suspect.owner() == :sams) else causes.size
  causes[..first]
    + causes[first..].filter(cause => cause.shows(:her_action_clears_later_day))
    + causes[first..].filter(cause => not cause.shows(:her_action_clears_later_day))
}
