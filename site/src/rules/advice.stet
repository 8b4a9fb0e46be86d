// What an experienced operator would do next. She sees the console, and nothing that's still in
// the lab.
import ./controls { Control, Settings }
import ./lab { Assay, Point }
import ./meters { Meter }
import ./plant { Gauges }
import ./run { Run }
import ./targets

const usual = Settings {}
const usual_stock = plant.steady.solids.present()

pub const storm_return = 600
pub const sparing_removal = 5
const wasting_removal = 15
const firm_removal = 16

// A reason only describes the plant. What to do about it is worded from the tip's own numbers.
pub table Reason | words: Str {
  blower_out     | "With one blower out, only half of the air arrives."
  tearing        | "This much air tears the flocs apart."
  gasping        | "Oxygen is low, which favors filaments that won't settle."
  wasting_air    | "There's more oxygen than the microbes can use."
  storm          | "A storm fills the settling tank faster than this empties it."
  layer_high     | "The settling layer is too near the weir."
  wasting_pump   | "The layer is low and no rain is due, so the pump is wasting power."
  too_young      | "The sludge is too young, and needs every microbe it has."
  stripping      | "At this rate the sludge will become too young, and take weeks to recover."
  piling_up      | "The sludge is old enough, and it's piling up."
  bulky          | "The lab's latest sample is bulky with filaments, which need wasting out."
  settles_again  | "The lab's latest sample settles well again."
}

pub data Tip { key control: Control, from: Int, to: Int, reason: Reason }

pub fn Tip.instruction(self) -> Text {
  claim if @to < @from { result == "Lower {@control.noun} to {@control.show(@to)}" }
  claim if @to > @from { result == "Raise {@control.noun} to {@control.show(@to)}" }

  "{if @to > @from { "Raise" } else { "Lower" }} {@control.noun} to {@control.show(@to)}"
}

data Situation {
  gauges: Gauges,
  settings: Settings,
  // The settings that the gauges reflect. They differ if she has only just moved a control.
  felt: Settings,
  // The solids in the plant, in grams.
  stock: Int,
  is_blower_out: Bool,
  is_storm_near: Bool,
  // The bulkiness that the lab has reported, in sampling order.
  bulkiness: List<Point>,
}

spec fn advises(given: [Tip], control: Control, to: Int, reason: Reason) -> Bool {
  any tip in given {
    tip.control == control and tip.to == to and tip.reason == reason
  }
}

// These claims spell out their numbers, so that a slip in a constant breaks them.
pub fn tips(run: Run) -> List<Tip> {
  spec is_young = run.gauges().age < 5.0
  spec stock = run.stock()
  spec set = run.settings()
  spec is_bulky = run.reported(:bulkiness).last() is some(latest) and latest.value > 1500
  spec was_bulky = any point in run.reported(:bulkiness) { point.value > 1500 }
  spec can_spare = not is_young and stock >= usual_stock
  spec is_crowded = stock > usual_stock / 100 * 150

  // Removing more sludge is never advised while its age is below target.
  claim every tip in result {
    if tip.control == :removal and is_young { tip.to < set.removal }
  }

  // Age lags days behind a washout, so nor is it advised while the plant is short of sludge.
  claim every tip in result {
    if tip.control == :removal and stock < usual_stock { tip.to < set.removal }
  }

  // Nor is she left to strip the plant in silence, whether the age has fallen yet or not.
  claim if is_young and set.removal > 5 { advises(result, :removal, 5, :too_young) }
  claim if not is_young and stock <= usual_stock / 100 * 120 and set.removal >= 16 {
    advises(result, :removal, if is_bulky and can_spare { 15 } else { 12 }, :stripping)
  }

  // She's told to waste out a bulky sludge just when it can be spared, and isn't due for 16%.
  claim advises(result, :removal, 15, :bulky)
    == (is_bulky and set.removal < 15 and can_spare and not is_crowded)
  claim if not is_young and is_crowded and set.removal < 16 {
    advises(result, :removal, 16, :piling_up)
  }

  // Until it clears, no tip would have her remove less than that.
  claim every tip in result {
    if tip.control == :removal and is_bulky and can_spare { tip.to >= 15 }
  }

  // She's told to stop just when it has cleared, and no other tip about removal is due.
  claim advises(result, :removal, 12, :settles_again)
    == (was_bulky and not is_bulky and set.removal == 15 and not is_young and not is_crowded)

  // A failed blower, its repair and a storm each get their answer.
  claim if run.conditions().is_blower_out and set.air < 100 {
    advises(result, :air, 100, :blower_out)
  }

  claim if not run.conditions().is_blower_out and set.air > 75 {
    advises(result, :air, 60, :tearing)
  }

  claim every upset in run.upsets {
    if upset.kind is :storm(_)
        and upset.start - 24 <= run.now() < upset.start + upset.hours
        and set.return_flow < 600 {
      advises(result, :return_flow, 600, :storm)
    }
  }

  // Each tip can be taken, and no two disagree.
  claim every tip in result { tip.from == set.get(tip.control) and tip.to != tip.from }
  claim every tip in result { tip.control.least <= tip.to <= tip.control.most }
  claim every i in 0..result.size {
    every earlier in 0..i { result[earlier].control != result[i].control }
  }

  claim never panics

  Situation {
    gauges: run.gauges(),
    settings: run.settings(),
    felt: felt_settings(run),
    stock: run.stock(),
    is_blower_out: run.conditions().is_blower_out,
    is_storm_near: run.known_upsets()
      .any(upset => upset.kind is :storm(_) and run.now() < upset.end()),
    bulkiness: run.reported(:bulkiness),
  }.tips()
}

// Two plants that look the same on the console get the same tips, whatever is still in the lab.
pub proof fn tips_wait_for_the_lab(one: Run, other: Run) {
  require one.now() == other.now() and one.changes == other.changes and one.upsets == other.upsets
  require identical(one.gauges(), other.gauges()) and one.stock() == other.stock()
  require one.reported(:bulkiness) == other.reported(:bulkiness)
  claim tips(one) == tips(other)
}

// Taking a tip about removal never brings another in the same hour.
pub proof fn one_removal_tip_is_enough(run: Run, tip: Tip) {
  require not run.is_over() and tips(run).has(tip) and tip.control == :removal
  claim every next in tips(after_taking(run, tip)) { next.control != :removal }
}

fn after_taking(take run: Run, tip: Tip) -> Run {
  run.set(tip.control, tip.to)
  run
}

fn felt_settings(run: Run) -> Settings { controls.settings_at(run.changes, max(run.now() - 1, 0)) }

fn Situation.tips(self) -> List<Tip> {
  var found = List<Tip>()
  if @air_tip() is some(tip) { found.push(tip) }
  if @return_tip() is some(tip) { found.push(tip) }
  if @removal_tip() is some(tip) { found.push(tip) }
  found
}

fn Situation.air_tip(self) -> Tip? {
  air = @settings.air
  if @is_blower_out { return @raise(:air, 100, :blower_out) }
  if air > 75 { return @lower(:air, usual.air, :tearing) }
  if air != @felt.air { return none }
  if @gauges.oxygen < targets.least_oxygen {
    return @raise(:air, (air + 5).clamp(usual.air, 75), :gasping)
  }

  if @gauges.oxygen <= targets.most_oxygen or @is_storm_near { return none }
  @lower(:air, max(air - 5, 55), :wasting_air)
}

fn Situation.return_tip(self) -> Tip? {
  flow = @settings.return_flow
  if @is_storm_near and flow < storm_return { return @raise(:return_flow, storm_return, :storm) }
  if flow != @felt.return_flow { return none }
  if @gauges.layer > targets.highest_layer {
    return @raise(:return_flow, min(flow + 150, 900), :layer_high)
  }

  if @gauges.layer > 1.1 or @is_storm_near { return none }
  @lower(:return_flow, usual.return_flow, :wasting_pump)
}

fn Situation.removal_tip(self) -> Tip? {
  if @gauges.age < targets.youngest { return @lower(:removal, sparing_removal, :too_young) }
  if @stock > usual_stock / 100 * 150 { return @raise(:removal, firm_removal, :piling_up) }

  // A plant that's short of sludge can't spare any, however bulky, since its age is about to fall.
  needs_wasting = @is_bulky() and @stock >= usual_stock
  removal = @settings.removal
  if needs_wasting and removal < wasting_removal {
    return @raise(:removal, wasting_removal, :bulky)
  }

  if removal == wasting_removal and @has_cleared() {
    return @lower(:removal, usual.removal, :settles_again)
  }

  if @stock > usual_stock / 100 * 120 { return @raise(:removal, usual.removal, :piling_up) }
  if removal < firm_removal { return none }
  @lower(:removal, if needs_wasting { wasting_removal } else { usual.removal }, :stripping)
}

fn Situation.is_bulky(self) -> Bool {
  @bulkiness.last() is some(latest) and latest.value > Assay.bulkiness.limit
}

fn Situation.has_cleared(self) -> Bool {
  not @is_bulky() and @bulkiness.any(point => point.value > Assay.bulkiness.limit)
}

// There's no tip if the control is already that high.
fn Situation.raise(self, control: Control, to: Int, reason: Reason) -> Tip? {
  from = @settings.get(control)
  if to > from { Tip { control, from, to, reason } } else { none }
}

fn Situation.lower(self, control: Control, to: Int, reason: Reason) -> Tip? {
  from = @settings.get(control)
  if to < from { Tip { control, from, to, reason } } else { none }
}

// What's said when there's no tip.
pub table Outlook | words: Str {
  unfelt          | "The gauges haven't felt that change yet. Go on an hour, and look again."
  young           | "The sludge is still too young, and only time will age it. Keep removal low, and wait."
  unsettled       | "Hold these settings, and watch how the gauges answer."
  steady          | "Nothing needs changing just now. Let the clock run."
}

pub fn outlook(run: Run) -> Outlook {
  // She's told to stay as she is just when the gauges have had an hour of this air and return flow.
  claim (result != :unfelt) == every control in [Control.air, Control.return_flow] {
    controls.setting_at(run.changes, control, run.now())
      == controls.setting_at(run.changes, control, run.now() - 1)
  }

  (gauges, set, felt) = (run.gauges(), run.settings(), felt_settings(run))
  if set.air != felt.air or set.return_flow != felt.return_flow { return :unfelt }
  if Meter.age.level(gauges.age) == :low { return :young }
  is_good = Meter.all.all(meter => meter.level(meter.reading(gauges)) == :good)
  if is_good { :steady } else { :unsettled }
}
