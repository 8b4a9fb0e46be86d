// The account of solids as the page prints it, in whole kilograms.
import ./sludge
import ./solids { Solids }

pub data Statement {
  opening: Int,
  arrived: Int,
  grown: Int,
  decayed: Int,
  removed: Int,
  discharged: Int,
  present: Int,
}

spec fn is_close(kilograms: Int, grams: Int) -> Bool { -1000 < kilograms * 1000 - grams < 1000 }

// Figures that were rounded one by one might not add up, so each is the step between two rounded
// running totals. None of them is a remainder that's chosen to make the sides agree.
pub fn of(solids: Solids) -> Statement {
  claim result.opening + result.arrived + result.grown
    == result.decayed + result.removed + result.discharged + result.present
  claim is_close(result.opening, solids.opening) and is_close(result.arrived, solids.arrived)
  claim is_close(result.grown, solids.grown) and is_close(result.decayed, solids.decayed)
  claim is_close(result.removed, solids.removed) and is_close(result.discharged, solids.discharged)
  claim is_close(result.present, solids.aerating.weight() + solids.settling.weight())

  var sources = 0, fates = 0
  Statement {
    opening: tally(edit sources, solids.opening),
    arrived: tally(edit sources, solids.arrived),
    grown: tally(edit sources, solids.grown),
    decayed: tally(edit fates, solids.decayed),
    removed: tally(edit fates, solids.removed),
    discharged: tally(edit fates, solids.discharged),
    present: tally(edit fates, solids.present()),
  }
}

// Adds grams to a total, and returns how many whole kilograms it has gained.
fn tally(edit total: Int, grams: Int) -> Int {
  before = total / 1000
  total += grams
  total / 1000 - before
}

test "odd grams carry over, so that both sides agree" {
  var solids = Solids(sludge.Sludge { inert: 600 }, sludge.Sludge { inert: 1000 })
  solids.receive(2700)
  solids.remove(1.0)
  expect of(solids) == Statement {
    opening: 1,
    arrived: 3,
    grown: 0,
    decayed: 0,
    removed: 1,
    discharged: 0,
    present: 3,
  }
}
