// The whole plant: both tanks, the pumps between them, and an hour of their work.
import ./aeration { Water }
import ./controls { Settings }
import ./curves { drift, ramp }
import ./settling { Flocs }
import ./sludge { Sludge, whole_grams }
import ./solids { Solids }
import ./upsets { Conditions, dry_flow }

const steps_an_hour = 6
const step = 1.0 / F64(steps_an_hour)

// The inert solids in sewage and in street runoff, in mg/L.
const sewage_grit = 38.0
const runoff_grit = 12.0

// What the instruments show at once, without waiting for the lab.
pub data Gauges {
  inflow: F64,      // m³/h
  air: F64,         // The percent that really reaches the tank.
  oxygen: F64,      // mg/L
  layer: F64,       // Meters
  cloudiness: F64,  // The solids in the discharge, in mg/L.
  age: F64,         // The living microbes' average age, in days.
}

pub type Plant {
  pub readonly solids: Solids,
  pub readonly water: Water,
  pub readonly kilowatt_hours: F64 = 0.0,
  inflow: F64 = dry_flow,
  air: F64 = 60.0,
  age: F64 = 5.6,
  // A layer that's pouring over the weir counts as higher than the tank.
  layer: F64 = 1.0,
  cloudiness: F64 = 8.0,
  // How far the flocs have come apart, from 0 to 1, for lack of oxygen and from too much air.
  suffocation: F64 = 0.0,
  tearing: F64 = 0.0,
}
  // A fresh account would balance too, so the plant has to keep to the one that it has.
  claim every method { @solids.follows(old @solids) }

// A plant that has run on the usual settings through months of dry weather, with fresh accounts.
pub const steady = settle_in()

fn settle_in() -> Plant {
  seed = Sludge { floc_formers: 7_000_000, nitrifiers: 200_000, inert: 3_000_000 }
  var plant = Plant {
    solids: Solids(seed, Sludge {}),
    water: Water { oxygen: 2.0, waste: 5.0, ammonia: 1.0 },
  }

  for hour in 0..60 * 24 { plant.run_hour(Settings {}, upsets.conditions_at([], hour)) }

  Plant {
    ..plant,
    solids: Solids(plant.solids.aerating, plant.solids.settling),
    kilowatt_hours: 0.0,
  }
}

pub fn Plant.gauges(self) -> Gauges {
  Gauges {
    inflow: @inflow,
    air: @air,
    oxygen: @water.oxygen,
    layer: min(@layer, settling.depth),
    cloudiness: @cloudiness,
    age: @age,
  }
}

pub fn Plant.run_hour(edit self, settings: Settings, conditions: Conditions) {
  claim never panics except [solids.account_is_full]

  @inflow = conditions.inflow

  // There are two blowers, so losing one halves the air.
  @air = F64(settings.air) * (if conditions.is_blower_out { 0.5 } else { 1.0 })
  @kilowatt_hours += 1.5 * @air + 0.08 * F64(settings.return_flow)

  discharged_before = @solids.discharged
  for _ in 0..steps_an_hour {
    @aerate(conditions)
    @settle(F64(settings.return_flow))
    @remove(F64(settings.removal))
  }

  @cloudiness = F64(@solids.discharged - discharged_before) / @inflow
}

fn Plant.aerate(edit self, conditions: Conditions) {
  grit = sewage_grit * dry_flow * conditions.load + runoff_grit * conditions.rain
  @solids.receive(whole_grams(grit * step))

  newborn = @water.react(@solids.aerating, @air, conditions, step)
  @age = average_age(@age + step / 24.0, @solids.living(), newborn.living())
  @solids.grow(newborn)

  // Flocs come apart within hours, and take a day or so to knit again.
  lack = ramp(@water.oxygen, 0.7, 0.1)
  @suffocation = drift(@suffocation, lack, if lack > @suffocation { 12.0 } else { 24.0 }, step)
  @tearing = drift(@tearing, ramp(@air, settling.gentle_air, 100.0), 6.0, step)
  @solids.decay((0.05 + 0.08 * @suffocation) * step / 24.0)
}

// Newborn microbes bring the average down. Decay and removal take all ages alike, so they only act
// later, by leaving fewer old microbes to outweigh the new.
fn average_age(age: F64, living: Size, newborn: Size) -> F64 {
  if living == 0 { 0.0 } else { age * F64(living) / F64(living + newborn) }
}

fn Plant.settle(edit self, return_flow: F64) {
  through_flow = @inflow + return_flow
  pumped = settling.underflow(@solids.settling) * return_flow * step
  @solids.pass_on(through_flow * step / aeration.volume)
  @solids.pump_back(@solids.settling.share_of(pumped))

  @layer = drift(@layer, settling.layer_height(@solids.settling, through_flow), 1.0, step)
  haze = Flocs { age: @age, suffocation: @suffocation, tearing: @tearing, through_flow }.haze()
  escaping = (haze + settling.spill(@layer)) * @inflow * step
  @solids.discharge(@solids.settling.share_of(escaping))
}

fn Plant.remove(edit self, percent_a_day: F64) {
  hauled = F64(@solids.present()) * percent_a_day / 100.0 * step / 24.0
  @solids.remove(@solids.settling.share_of(hauled))
}
