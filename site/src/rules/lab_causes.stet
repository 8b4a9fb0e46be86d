// Finds what led to a lab failure, by testing the water of a replay without each suspect in turn.
import ./lab { Point, Tenths }
import ./run { Run }
import ./solids
import ./streaks { Failure }
import ./suspects { Suspect }

const most_named = 3

pub data Cause {
  suspect: Suspect,
  // What the test finds without it, in the sample that's explained.
  value: Tenths,
  // The same for each sample from the suspect's hour to that one.
  results: List<Point>,
}

// It's held to the rules of a cloudy cause, and is never a raise of the return flow.
pub spec fn Cause.can_be_told(self, run: Run, failure: Failure) -> Bool {
  @suspect.can_be_named(run, failure.point.taken)
    and not @suspect.raises_return_flow()
    and @is_borne_out(run, failure)
}

// Its replay passes or takes a fifth off, and has no result for a sample that's still in the lab.
spec fn Cause.is_borne_out(self, run: Run, failure: Failure) -> Bool {
  (taken, assay) = (failure.point.taken, failure.assay)
  (@value <= assay.limit or @value * 5 <= failure.point.value * 4)
    and @results.has(Point { taken, value: @value })
    and every point in @results {
      run.sampled().has(point.taken) and point.taken + assay.wait() <= run.clock()
    }
}

// The one to learn from comes first.
pub fn of(run: Run, failure: Failure) -> List<Cause> {
  proved require failure.is_reported(run)
  claim result.size <= 3 and every cause in result { cause.can_be_told(run, failure) }
  claim never panics except [solids.account_is_full]

  named = suspects.lineup(run, :sample(failure.assay, failure.point.taken))
    .filter(suspect => not suspect.raises_return_flow())
    .filter_map(suspect => trial(run, failure, suspect))
  foremost(named.sorted_by(cause => rank(cause, failure)))
}

fn foremost(ranked: [Cause]) -> List<Cause> {
  claim result.size <= 3 and every cause in result { ranked.has(cause) }

  var kept = List<Cause>()
  for cause in ranked {
    is_repeat = kept.any(higher => are_alike(higher.suspect, cause.suspect))
    if kept.size < most_named and not is_repeat { kept.push(cause) }
  }

  kept
}

// Gives none if the test would still have failed, and by about as much.
fn trial(run: Run, failure: Failure, suspect: Suspect) -> Cause? {
  proved require failure.is_reported(run)
  claim if result is some(cause) {
    cause.suspect == suspect and cause.is_borne_out(run, failure)
  }

  (assay, real) = (failure.assay, failure.point)
  var changes = copy run.changes, troubles = copy run.upsets
  suspect.undo(edit changes, edit troubles)
  results = run.retest(assay, changes, troubles, min(suspect.hour(), real.taken), real.taken)
  value = results.first_where(point => point.taken == real.taken)?.value else never
  if value > assay.limit and i128(value) * 5 > i128(real.value) * 4 { return none }
  Cause { suspect, value, results }
}

fn rank(cause: Cause, failure: Failure) -> (Bool, Int, Bool, Int, Int) {
  suspect = cause.suspect
  whose = match suspect.owner() {
    :hers => 0
    :sams => 1
    :nobodys => 2
  }

  is_move = suspect is :action(action) and action.slip is :moved(_)
  (cause.value > failure.assay.limit, whose, not is_move, cause.value, -suspect.hour())
}

// Whether both are one person's actions on one control.
fn are_alike(one: Suspect, other: Suspect) -> Bool {
  (:action(first), :action(second)) = (one, other) else return false
  first.control == second.control and first.owner() == second.owner()
}
