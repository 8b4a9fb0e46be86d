// What the world does to the plant: the town's daily rhythm, storms and failed blowers.
import math { tau }
import ./calendar { Hour }
import ./controls { Control }

// The average inflow in dry weather, in m³/h.
pub const dry_flow = 420.0

// A storm's peak is what it adds to the inflow at its height, in m³/h.
pub type Kind = storm(peak: Int) | blower_failure

pub data Upset { kind: Kind, start: Size, hours: Size }

pub fn Upset.title(self) -> Text {
  if @kind is :storm(_) { "Storm" } else { "Blower failure" }
}

// The control that has to be kept up while it lasts.
pub fn Upset.remedy(self) -> Control {
  if @kind is :storm(_) { :return_flow } else { :air }
}

pub fn Upset.end(self) -> Hour { @start + @hours }

pub fn Upset.is_on(self, hour: Hour) -> Bool { @start <= hour < @end() }

// A storm is forecast a day ahead, but a blower gives no warning.
pub fn Upset.known_from(self) -> Hour {
  if @kind is :storm(_) { max(@start - 24, 0) } else { @start }
}

pub data Conditions {
  // Both flows are in m³/h, and the inflow includes the rain.
  inflow: F64,
  rain: F64,
  // The waste that's arriving, where 1 is the day's average.
  load: F64,
  is_blower_out: Bool,
}

pub fn conditions_at(upsets: [Upset], hour: Hour) -> Conditions {
  // The town is busiest at 14:00, and quietest at 02:00.
  bustle = (tau * F64(hour % 24 - 14) / 24.0).cos()
  rain = upsets.sum(upset => runoff(upset, hour))
  Conditions {
    inflow: dry_flow * (1.0 + 0.15 * bustle) + rain,
    rain,
    load: 1.0 + 0.12 * bustle,
    is_blower_out: is_blower_out(upsets, hour),
  }
}

pub fn is_blower_out(upsets: [Upset], hour: Hour) -> Bool {
  upsets.any(upset => upset.kind == :blower_failure and upset.is_on(hour))
}

// A storm builds over its first quarter, holds for the second, and drains away over the rest.
fn runoff(upset: Upset, hour: Hour) -> F64 {
  :storm(peak) = upset.kind else return 0.0
  if not upset.is_on(hour) { return 0.0 }
  progress = (F64(hour - upset.start) + 0.5) / F64(upset.hours)
  F64(peak) * min(1.0, min(progress * 4.0, (1.0 - progress) * 2.0))
}

test "a storm builds, holds and drains away" {
  storms = [Upset { kind: :storm(800), start: 10, hours: 8 }]
  rain = [9, 10, 11, 12, 13, 14, 17, 18].map(hour => conditions_at(storms, hour).rain)
  expect rain == [0.0, 200.0, 600.0, 800.0, 800.0, 700.0, 100.0, 0.0]
  expect conditions_at(storms, 14).inflow.is_near(483.0 + 700.0, 0.001)
}

test "a blower is out from its failure until its repair" {
  failures = [Upset { kind: :blower_failure, start: 10, hours: 2 }]
  is_out = [9, 10, 11, 12].map(hour => conditions_at(failures, hour).is_blower_out)
  expect is_out == [false, true, true, false]
}
