fn stocked() -> Solids {
  Solids(Sludge { floc_formers: 600, nitrifiers: 100, inert: 300 }, Sludge { filaments: 200 })
}

test "each movement is entered under its own heading" {
  var solids = stocked()
  solids.receive(100)
  solids.grow(Sludge { floc_formers: 200 })
  solids.decay(0.1)
  expect (solids.opening, solids.arrived, solids.grown, solids.decayed) == (1200, 100, 200, 110)
  expect solids.aerating == Sludge { floc_formers: 720, nitrifiers: 90, inert: 400 }

  solids.remove(0.5)
  solids.discharge(0.1)
  expect (solids.removed, solids.discharged, solids.present()) == (90, 9, 1291)
}

test "sludge keeps its makeup as it moves between the tanks" {
  var solids = stocked()
  solids.pass_on(0.5)
  expect solids.settling == Sludge { floc_formers: 300, filaments: 200, nitrifiers: 50, inert: 150 }
  solids.pump_back(0.1)
  expect solids.aerating == Sludge { floc_formers: 330, filaments: 20, nitrifiers: 55, inert: 165 }
}

test "a pump can't take more than there is, or run backward" {
  var solids = stocked()
  solids.remove(each(-1.0, F64.nan()))
  expect solids.removed == 0
  solids.remove(each(7.0, F64.infinity()))
  expect solids.removed == 200 and solids.settling.total() == 0
}
