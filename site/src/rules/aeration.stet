// The aerated tank, where microbes use oxygen to eat waste and grow. Concentrations are in mg/L,
// which is also grams to the cubic meter, and rates are by the hour.
import ./curves { ramp, saturation }
import ./sludge { Sludge, whole_grams }
import ./upsets { Conditions, dry_flow }

pub const volume = 3000.0

// What the town sends in an average hour, in grams.
const waste_load = 200.0 * dry_flow
const ammonia_load = 26.0 * dry_flow

const saturated_oxygen = 8.0
const oxygen_transfer = 0.102  // For each percent of air.
const breathing = 0.002        // The oxygen that a gram of microbes uses just to stay alive.

// How one kind of microbe feeds. The last two are for each gram that it eats.
type Diet { appetite: F64, half_food: F64, half_oxygen: F64, growth: F64, oxygen_use: F64 }

const waste_diet = Diet {
  appetite: 0.1,
  half_food: 25.0,
  half_oxygen: 0.25,
  growth: 0.6,
  oxygen_use: 0.62,
}

const ammonia_diet = Diet {
  appetite: 0.16,
  half_food: 1.2,
  half_oxygen: 0.7,
  growth: 0.15,
  oxygen_use: 4.3,
}

// What's dissolved in the tank's water.
pub data Water { oxygen: F64, waste: F64, ammonia: F64 }

// Runs the tank for a few minutes, and returns the microbes that grew.
pub fn Water.react(
  edit self,
  sludge: Sludge,
  air: F64,
  conditions: Conditions,
  hours: F64,
) -> Sludge {
  @waste = mix_in(@waste, waste_load, conditions, hours)
  @ammonia = mix_in(@ammonia, ammonia_load, conditions, hours)

  waste_wanted = waste_diet.wanted(sludge.floc_formers + sludge.filaments, @waste, hours)
  ammonia_wanted = ammonia_diet.wanted(sludge.nitrifiers, @ammonia, hours)
  breath = breathing * F64(sludge.living()) / volume * hours

  // Oxygen moves faster than a step, so this solves for its level at the end of the step. That
  // keeps it between zero and saturation.
  supply = oxygen_transfer * air * hours
  demand = (waste_wanted * waste_diet.oxygen_use + breath) / (waste_diet.half_oxygen + @oxygen)
    + ammonia_wanted * ammonia_diet.oxygen_use / (ammonia_diet.half_oxygen + @oxygen)
  @oxygen = (@oxygen + supply * saturated_oxygen) / (1.0 + supply + demand)

  eaters = waste_diet.feed(edit @waste, waste_wanted, @oxygen)
  nitrifiers = ammonia_diet.feed(edit @ammonia, ammonia_wanted, @oxygen)
  filaments = eaters * filament_advantage(@oxygen)
  Sludge {
    floc_formers: whole_grams(eaters - filaments),
    filaments: whole_grams(filaments),
    nitrifiers: whole_grams(nitrifiers),
  }
}

// Sewage brings its load, and pushes out as much water as it adds.
fn mix_in(concentration: F64, load: F64, conditions: Conditions, hours: F64) -> F64 {
  concentration + (load * conditions.load - concentration * conditions.inflow) * hours / volume
}

// What the microbes would eat if they had all the oxygen they liked. It's never more than there is.
fn Diet.wanted(self, microbes: Int, food: F64, hours: F64) -> F64 {
  capacity = @appetite * F64(microbes) / volume * hours
  food * saturation(capacity, @half_food + food)
}

// Eats as much as the oxygen allows, and returns the grams of new microbes.
fn Diet.feed(self, edit food: F64, wanted: F64, oxygen: F64) -> F64 {
  eaten = wanted * saturation(oxygen, @half_oxygen)
  food -= eaten
  eaten * volume * @growth
}

// The share of new growth that's filaments. Their threads reach oxygen that the flocs can't.
fn filament_advantage(oxygen: F64) -> F64 { 0.02 + 0.6 * ramp(oxygen, 1.4, 0.5) }
