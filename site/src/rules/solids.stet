// All the solids in the plant, and the account of where they came from and went. The simulation
// has no other store of solids, and can only move them by the methods here.
import ./sludge { Grams, Sludge, most_grams }

pub type Solids {
  pub readonly aerating: Sludge,
  pub readonly settling: Sludge,
  pub readonly opening: Grams,
  pub readonly arrived: Grams = 0,
  pub readonly grown: Grams = 0,
  pub readonly decayed: Grams = 0,
  pub readonly removed: Grams = 0,
  pub readonly discharged: Grams = 0,
}
  // Every gram is accounted for.
  claim @opening + @arrived + @grown
    == @decayed + @removed + @discharged + @aerating.weight() + @settling.weight()
  claim @opening + @arrived + @grown <= most_grams
  claim every method { @follows(old self) }

// An account is never reopened, and nothing is struck from it.
pub spec fn Solids.follows(self, earlier: Solids) -> Bool {
  @opening == earlier.opening
    and @arrived >= earlier.arrived
    and @grown >= earlier.grown
    and @decayed >= earlier.decayed
    and @removed >= earlier.removed
    and @discharged >= earlier.discharged
}

// Opens an account for what the two tanks hold.
pub fn Solids.new(aerating: Sludge, settling: Sludge) -> Solids {
  claim result.opening == aerating.weight() + settling.weight() == result.weight()

  opening = Grams.of(aerating.total() + settling.total()) else account_is_full()
  Solids { aerating, settling, opening }
}

// The one panic that isn't ruled out. What grows is worked out in floats, and has no proved limit.
pub fn account_is_full() -> never { panic("a million tonnes of solids have come into the plant") }

fn Solids.room(self) -> Int { most_grams - @opening - @arrived - @grown }

spec fn Solids.weight(self) -> Int { @aerating.weight() + @settling.weight() }

pub fn Solids.present(self) -> Grams {
  claim result == @weight()

  @aerating.total() + @settling.total()
}

pub fn Solids.living(self) -> Grams { @aerating.living() + @settling.living() }

pub fn Solids.receive(edit self, inert: Grams) {
  claim @arrived == old @arrived + inert and @weight() == old @weight() + inert

  if inert > @room() { account_is_full() }
  @aerating.add(Sludge { inert })
  @arrived += inert
}

pub fn Solids.grow(edit self, newborn: Sludge) {
  claim @grown == old @grown + newborn.weight() and @weight() == old @weight() + newborn.weight()

  if newborn.total() > @room() { account_is_full() }
  @aerating.add(newborn)
  @grown += newborn.total()
}

// A share of the microbes in both tanks dies and dissolves.
pub fn Solids.decay(edit self, share: F64) {
  claim @decayed - old @decayed == old @weight() - @weight() >= 0

  @decayed += @aerating.scoop_living(share).total()
  @decayed += @settling.scoop_living(share).total()
}

// A share of the aerated tank flows on to the settling tank.
pub fn Solids.pass_on(edit self, share: F64) {
  claim @weight() == old @weight()

  @settling.add(@aerating.scoop(share))
}

// A share of the settling tank is pumped back.
pub fn Solids.pump_back(edit self, share: F64) {
  claim @weight() == old @weight()

  @aerating.add(@settling.scoop(share))
}

// A share of the settling tank is hauled away.
pub fn Solids.remove(edit self, share: F64) {
  claim @removed - old @removed == old @weight() - @weight() >= 0

  @removed += @settling.scoop(share).total()
}

// A share of the settling tank escapes to the river.
pub fn Solids.discharge(edit self, share: F64) {
  claim @discharged - old @discharged == old @weight() - @weight() >= 0

  @discharged += @settling.scoop(share).total()
}
