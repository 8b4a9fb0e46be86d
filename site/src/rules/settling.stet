// The settling tank, where flocs sink into a layer and clear water spills over the weir.
import ./curves { ramp }
import ./sludge { Sludge }

// The tank's floor is in m², and its height to the weir in meters.
const area = 500.0
pub const depth = 4.0

// Above this height, the current starts to lift the layer over the weir.
pub const spill_height = 3.0

// More air than this, in percent, tears the flocs.
pub const gentle_air = 75.0

// The volume that a gram of sludge settles into, in mL. Operators call it the sludge volume index.
pub fn bulkiness(sludge: Sludge) -> F64 { 80.0 + 900.0 * sludge.share_of(F64(sludge.filaments)) }

// The thickest that this sludge can pack, in mg/L.
fn packed(sludge: Sludge) -> F64 { 1_150_000.0 / bulkiness(sludge) }

// The height that the layer tends to. The more water that passes through, the fluffier it is.
pub fn layer_height(sludge: Sludge, through_flow: F64) -> F64 {
  thickness = 0.42 * packed(sludge) / (1.0 + through_flow / 1100.0)
  F64(sludge.total()) / (area * thickness)
}

// The solids in what's pumped from the floor, in mg/L. A deep layer presses its bottom thicker.
pub fn underflow(sludge: Sludge) -> F64 {
  pressure = F64(sludge.total()) / (area * packed(sludge))
  packed(sludge) * (1.0 - (-pressure / 0.27).exp())
}

// The solids that the layer loses over the weir, in mg/L.
pub fn spill(layer: F64) -> F64 { 160.0 * max(layer - spill_height, 0.0).powi(2) }

// What stops fine solids from joining a floc and sinking.
pub data Flocs { age: F64, suffocation: F64, tearing: F64, through_flow: F64 }

// The fine solids that never settle, in mg/L.
pub fn Flocs.haze(self) -> F64 {
  too_young = 48.0 * ramp(@age, 4.8, 2.4)
  too_old = 28.0 * ramp(@age, 7.5, 10.5)
  torn = 30.0 * @tearing
  stirred = 12.0 * ramp(@through_flow, 700.0, 2400.0)
  8.0 + too_young + too_old + torn + stirred + 45.0 * @suffocation
}
