// The account of solids as the page prints it, in whole kilograms.
import ./sludge { Grams }
import ./solids { Solids }

pub data Statement {
  opening: Size,
  arrived: Size,
  grown: Size,
  decayed: Size,
  removed: Size,
  discharged: Size,
  present: Size,
}

pub fn Statement.sources(self) -> Int { @opening + @arrived + @grown }

pub fn Statement.fates(self) -> Int { @decayed + @removed + @discharged + @present }

spec fn is_close(kilograms: Int, grams: Int) -> Bool { -1000 < kilograms * 1000 - grams < 1000 }

// Its two sides agree, and each figure is within a kilogram of the truth.
pub spec fn Statement.is_true_to(self, solids: Solids) -> Bool {
  @opening + @arrived + @grown == @decayed + @removed + @discharged + @present
    and is_close(@opening, solids.opening)
    and is_close(@arrived, solids.arrived)
    and is_close(@grown, solids.grown)
    and is_close(@decayed, solids.decayed)
    and is_close(@removed, solids.removed)
    and is_close(@discharged, solids.discharged)
    and is_close(@present, solids.aerating.weight() + solids.settling.weight())
}

// Figures that were rounded one by one might not add up, so each is the step between two rounded
// running totals. None of them is a remainder that's chosen to make the sides agree.
pub fn of(solids: Solids) -> Statement {
  claim result.is_true_to(solids)
  claim result.sources() == result.fates()
  claim never panics

  var sources: Grams = 0, fates: Grams = 0
  Statement {
    opening: tally(edit sources, solids.opening),
    arrived: tally(edit sources, solids.arrived),
    grown: tally(edit sources, solids.grown),
    decayed: tally(edit fates, solids.decayed),
    removed: tally(edit fates, solids.removed),
    discharged: tally(edit fates, solids.discharged),
    present: tally(edit fates, solids.present()),
  }
}

// Adds grams to a total, and returns how many whole kilograms it has gained.
fn tally(edit total: Grams, grams: Grams) -> Size {
  require total + grams <= sludge.most_grams

  before = total / 1000
  total += grams
  total / 1000 - before
}

test "odd grams carry over, so that both sides agree" {
  var solids = Solids(sludge.Sludge { inert: 600 }, sludge.Sludge { inert: 1000 })
  solids.receive(2700)
  solids.remove(1.0)
  expect of(solids) == Statement {
    opening: 1,
    arrived: 3,
    grown: 0,
    decayed: 0,
    removed: 1,
    discharged: 0,
    present: 3,
  }
}
