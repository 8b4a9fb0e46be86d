// The instruments on the console: what each is called, how it's scaled and what counts as good.
import ./plant { Gauges }
import ./targets

// A chart runs from zero to `scale`, unless the readings need more room.
pub table Meter | label: Str         | unit: Str | places: Int | scale: F64 {
  inflow        | "Inflow"           | "m³/h"    | 0           | 2000.0
  oxygen        | "Oxygen"           | "mg/L"    | 1           | 6.0
  layer         | "Settling layer"   | "m"       | 1           | 4.0
  cloudiness    | "Discharge solids" | "mg/L"    | 0           | 80.0
  age           | "Sludge age"       | "days"    | 1           | 10.0
}

pub table good_range(meter: Meter) -> (F64, F64) {
  :inflow     => (0.0, 500.0)
  :oxygen     => (targets.least_oxygen, targets.most_oxygen)
  :layer      => (0.0, targets.highest_layer)
  :cloudiness => (0.0, targets.cloudy_above)
  :age        => (targets.youngest, targets.oldest)
}

pub type Level = low | good | high

pub table verdict(meter: Meter, level: Level) -> Str {
  :inflow     | :high => "Storm flow"
  :inflow     | _     => "Normal"
  :cloudiness | :high => "Cloudy"
  :cloudiness | _     => "Clear"
  :age        | :low  => "Below target"
  :age        | :good => "On target"
  :age        | :high => "Above target"
  _           | :low  => "Low"
  _           | :good => "Good"
  _           | :high => "High"
}

pub fn Meter.reading(self, gauges: Gauges) -> F64 {
  match self {
    :inflow => gauges.inflow
    :oxygen => gauges.oxygen
    :layer => gauges.layer
    :cloudiness => gauges.cloudiness
    :age => gauges.age
  }
}

pub fn Meter.level(self, value: F64) -> Level {
  (least, most) = good_range(self)
  if value < least { :low } else if value > most { :high } else { :good }
}

// A reading that's out of range is rounded away from it, so that an age of 4.97 is never shown as
// 5.0 beside the words "Below target".
pub fn Meter.show(self, value: F64) -> Text {
  steps = (10.0).powi(@places)
  rounded = match @level(value) {
    :low => (value * steps).floor()
    :good => (value * steps).round()
    :high => (value * steps).ceil()
  }

  "{(rounded / steps).to_fixed(@places)} {@unit}"
}

// The top of a chart that has room for all of these readings.
pub fn Meter.top(self, trace: [Gauges]) -> F64 {
  var highest = @scale
  for gauges in trace { highest = max(highest, @reading(gauges)) }

  round_up(highest, @scale / 2.0)
}

pub fn round_up(value: F64, step: F64) -> F64 { (value / step).ceil() * step }

expect [4.97, 5.0, 5.56, 7.01].map(age => Meter.age.show(age))
  == ["4.9 days", "5.0 days", "5.6 days", "7.1 days"]

expect [4.97, 5.0, 7.0, 7.01].map(age => Meter.age.level(age)) == [:low, :good, :good, :high]
expect Meter.cloudiness.top([]) == 80.0
expect Meter.cloudiness.top([Gauges { ..plant.steady.gauges(), cloudiness: 121.0 }]) == 160.0
