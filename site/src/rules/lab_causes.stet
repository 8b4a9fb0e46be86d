// Finds what led to a lab failure, by testing the water of a replay without each suspect in turn.
import ./lab { Point, Tenths }
import ./replays { Replay }
import ./run { Run }
import ./solids
import ./streaks { Failure }
import ./suspects { Suspect }

const most_named = 3

pub data Cause {
  suspect: Suspect,
  // What the test finds without it, in the sample that's explained.
  value: Tenths,
  // The same for each sample from the suspect's hour to that one.
  results: List<Point>,
  replay: Replay,
} where replay.origin == suspect.hour()

// A cause without its readings. Those take a second replay, so only the named ones get them.
data Candidate { suspect: Suspect, value: Tenths, results: List<Point> }

// It's held to the rules of a cloudy cause, and is never a raise of the return flow.
pub spec fn Cause.can_be_told(self, run: Run, failure: Failure) -> Bool {
  @suspect.can_be_named(run, failure.point.taken)
    and not @suspect.raises_return_flow()
    and is_borne_out(@value, @results, run, failure)
    and @replay.readings.size == failure.point.taken + 1
}

// Its replay passes or takes a fifth off, and has no result for a sample that's still in the lab.
spec fn is_borne_out(value: Tenths, results: [Point], run: Run, failure: Failure) -> Bool {
  (taken, assay) = (failure.point.taken, failure.assay)
  (value <= assay.limit or value * 5 <= failure.point.value * 4)
    and results.has(Point { taken, value })
    and every point in results {
      run.sampled().has(point.taken) and point.taken + assay.wait() <= run.clock()
    }
}

// The one to learn from comes first.
pub fn of(run: Run, failure: Failure) -> List<Cause> {
  proved require failure.is_reported(run)
  claim result.size <= 3 and every cause in result { cause.can_be_told(run, failure) }
  claim never panics except [solids.account_is_full]

  taken = failure.point.taken
  candidates = suspects.lineup(run, :sample(failure.assay, taken))
    .filter(suspect => not suspect.raises_return_flow())
    .filter_map(suspect => trial(run, failure, suspect))
  prove every candidate in candidates {
    candidate.suspect.can_be_named(run, taken) and not candidate.suspect.raises_return_flow()
  }

  prove every candidate in candidates {
    is_borne_out(candidate.value, candidate.results, run, failure)
  }

  foremost(candidates.sorted_by(candidate => rank(candidate, failure))).map(named => Cause {
    suspect: named.suspect,
    value: named.value,
    results: named.results,
    replay: replays.without(run, named.suspect, taken),
  })
}

fn foremost(ranked: [Candidate]) -> List<Candidate> {
  claim result.size <= 3 and every candidate in result { ranked.has(candidate) }

  var kept = List<Candidate>()
  for candidate in ranked {
    is_repeat = kept.any(higher => are_alike(higher.suspect, candidate.suspect))
    if kept.size < most_named and not is_repeat { kept.push(candidate) }
  }

  kept
}

// Gives none if the test would still have failed, and by about as much.
fn trial(run: Run, failure: Failure, suspect: Suspect) -> Candidate? {
  proved require failure.is_reported(run)
  claim if result is some(candidate) {
    candidate.suspect == suspect and is_borne_out(candidate.value, candidate.results, run, failure)
  }

  (assay, real) = (failure.assay, failure.point)
  results = replays.results_without(run, suspect, real.taken, assay)
  value = results.first_where(point => point.taken == real.taken)?.value else never
  if value > assay.limit and i128(value) * 5 > i128(real.value) * 4 { return none }
  Candidate { suspect, value, results }
}

fn rank(candidate: Candidate, failure: Failure) -> (Bool, Int, Bool, Int, Int) {
  suspect = candidate.suspect
  whose = match suspect.owner() {
    :hers => 0
    :sams => 1
    :nobodys => 2
  }

  is_move = suspect is :action(action) and action.slip is :moved(_)
  (candidate.value > failure.assay.limit, whose, not is_move, candidate.value, -suspect.hour())
}

// Whether both are one person's actions on one control.
fn are_alike(one: Suspect, other: Suspect) -> Bool {
  (:action(first), :action(second)) = (one, other) else return false
  first.control == second.control and first.owner() == second.owner()
}
