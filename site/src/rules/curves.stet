// The few shapes that the plant's behavior is built from.

// Goes evenly from 0 at `from` to 1 at `to`, and is level outside them. `to` may be the lower one.
pub fn ramp(value: F64, from: F64, to: F64) -> F64 {
  ((value - from) / (to - from)).clamp(0.0, 1.0)
}

// Monod's curve: how fully microbes can work on a supply, which is by half at `half`.
pub fn saturation(supply: F64, half: F64) -> F64 { supply / (half + supply) }

// Moves a value for some hours toward a goal that it takes about `lag` hours to reach.
pub fn drift(value: F64, goal: F64, lag: F64, hours: F64) -> F64 {
  value + (goal - value) * hours / (lag + hours)
}

expect [0.0, 3.0, 9.0].map(value => ramp(value, 6.0, 2.0)) == [1.0, 0.75, 0.0]
expect saturation(3.0, 1.0) == 0.75
expect drift(2.0, 10.0, 3.0, 1.0) == 4.0
