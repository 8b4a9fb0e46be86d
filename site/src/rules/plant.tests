import ./controls { Change }
import ./upsets { Upset }

fn after(take plant: Plant, hours: Int, settings: Settings, troubles: [Upset] = []) -> Plant {
  for hour in 0..hours {
    plant.run_hour(settings, upsets.conditions_at(troubles, hour))
  }

  plant
}

test "left alone in dry weather, the plant stays as it is" {
  later = after(steady, 10 * 24, Settings {})
  gauges = later.gauges()
  expect gauges.age.is_near(5.6, 0.1) and gauges.layer.is_near(0.8, 0.1)
  expect gauges.cloudiness.is_near(8.0, 0.1) and 2.0 < gauges.oxygen < 3.0
  expect (later.solids.present() - steady.solids.present()).abs() < 10_000
}

test "a dry day's accounts match a sum on paper" {
  solids = after(steady, 24, Settings {}).solids

  // The town sends 10,080 m³, with 38 mg/L of grit, and it leaves with 8 mg/L.
  expect F64(solids.arrived).is_near(383_040.0, 100.0)
  expect F64(solids.discharged).is_near(80_640.0, 2000.0)

  // The microbes eat about 194 mg/L of waste and 24 of ammonia, at yields of 0.6 and 0.15.
  expect F64(solids.grown).is_near(1_209_600.0, 10_000.0)
  expect F64(solids.removed).is_near(0.12 * F64(solids.present()), 5000.0)
  expect F64(solids.decayed).is_near(0.05 * F64(solids.living()), 2000.0)
}

test "the average age matches a census that follows each hour's newborn" {
  var plant = steady
  var cohorts: List<(F64, F64)> = [(F64(plant.solids.living()), plant.age)]
  for hour in 0..8 * 24 {
    grown_before = plant.solids.grown
    plant.run_hour(Settings { removal: 35 }, upsets.conditions_at([], hour))

    // On average, the hour's newborn have had half an hour in which to age or be lost.
    newborn = F64(plant.solids.grown - grown_before)
    elders = cohorts.sum(cohort => cohort.0)
    lost = (elders + newborn - F64(plant.solids.living())) / (elders + newborn / 2.0)
    cohorts = cohorts.map(((grams, age)) => (grams * (1.0 - lost), age + 1.0 / 24.0))
    cohorts.push((newborn * (1.0 - lost / 2.0), 0.5 / 24.0))
  }

  census = cohorts.sum(((grams, age)) => grams * age) / F64(plant.solids.living())
  expect plant.age < 3.5 and plant.age.is_near(census, 0.03)
}

test "air, return flow and storms act within hours" {
  usual = after(steady, 6, Settings {}).gauges()
  expect after(steady, 6, Settings { air: 25 }).gauges().oxygen < 0.5
  expect after(steady, 6, Settings { return_flow: 75 }).gauges().layer > usual.layer + 0.5

  storm = Upset { kind: :storm(1100), start: 0, hours: 12 }
  expect after(steady, 6, Settings {}, troubles: [storm]).gauges().layer > 3.0
}

test "more return flow keeps a storm from lifting the layer over the weir" {
  storms = [Upset { kind: :storm(1100), start: 0, hours: 24 }]
  expect after(steady, 12, Settings {}, troubles: storms).cloudiness > 60.0
  expect after(steady, 12, Settings { return_flow: 600 }, troubles: storms).cloudiness < 20.0
}

test "the microbes take weeks to recover from a week of heavy removal" {
  stripped = after(steady, 7 * 24, Settings { removal: 35 })
  expect after(stripped, 7 * 24, Settings { removal: 5 }).age < 4.0
  expect after(stripped, 14 * 24, Settings { removal: 5 }).age > 5.0
}

test "filaments outlast the shortage of air that bred them" {
  starved = after(steady, 3 * 24, Settings { air: 30 })
  bulkiness = [1, 7, 21].map(days => {
    settling.bulkiness(after(starved, days * 24, Settings {}).solids.aerating)
  })

  expect after(starved, 24, Settings {}).water.oxygen > 2.0
  expect bulkiness[0] > 180.0 and bulkiness[1] > 115.0 and bulkiness[2] < 100.0
}

test "too much air clouds the water within a day, but not at once" {
  expect after(steady, 3, Settings { air: 100 }).cloudiness < 20.0
  expect after(steady, 24, Settings { air: 100 }).cloudiness > 35.0
}

test "a plant with no microbes left doesn't look clean" {
  dead = after(steady, 14 * 24, Settings { air: 0, removal: 40 })
  expect dead.solids.living() < 1000 and dead.cloudiness > 30.0 and dead.water.waste > 150.0
}

test "no settings or weather give an impossible reading" (days: List<(u8, u8, u8, u8, Bool)>) {
  var plant = steady
  for (air, return_flow, removal, rain, is_blower_out) in days[..min(days.size, 6)] {
    var settings = Settings {}
    settings.set(:air, air)
    settings.set(:return_flow, Int(return_flow) * 4)
    settings.set(:removal, removal)
    kind: upsets.Kind = if is_blower_out { :blower_failure } else { :storm(Int(rain) * 6) }
    plant = after(plant, 12, settings, troubles: [Upset { kind, start: 0, hours: 24 }])

    gauges = plant.gauges()
    expect 0.0 <= gauges.oxygen <= 8.0 and 0.0 <= gauges.layer <= 4.0
    expect 0.0 < gauges.age < 9.0 and 0.0 <= gauges.cloudiness < 5000.0
    expect plant.water.waste >= 0.0 and plant.water.ammonia >= 0.0
  }
}
