// The lab, which takes days to report on a sample. Values are in tenths of the test's unit.
import fields
import ./calendar { Hour }
import ./plant { Plant }
import ./settling

// A routine sample is taken at 10:00 each day.
pub fn is_routine(hour: Hour) -> Bool { hour % 24 == 10 }

pub table Assay | label: Str      | unit: Str | days: Int | limit: Int {
  ammonia       | "Ammonia"       | "mg/L"    | 2         | 40
  bulkiness     | "Bulkiness"     | "mL/g"    | 3         | 1500
  waste         | "Uneaten waste" | "mg/L"    | 5         | 120
}

// The hours that the slowest test takes.
pub const longest_wait = Assay.waste.days * 24

pub fn show(tenths: Int) -> Text { "{tenths / 10}.{tenths % 10}" }

pub fn Assay.against_limit(self, tenths: Int) -> Text {
  "{show(tenths)} {@unit}, against a limit of {show(@limit)}"
}

pub type Tenths = Int where it >= 0

// A sealed bottle. Only this file can read what's in it.
pub type Sample { pub readonly taken: Size, ammonia: Tenths, bulkiness: Tenths, waste: Tenths }

// What a test finds in the aerated tank.
pub spec fn Assay.measure(self, plant: Plant) -> Int {
  match self {
    :ammonia => tenths(plant.water.ammonia)
    :bulkiness => tenths(settling.bulkiness(plant.solids.aerating))
    :waste => tenths(plant.water.waste)
  }
}

pub spec fn Sample.is_from(self, plant: Plant) -> Bool {
  every assay: Assay { @value(assay) == assay.measure(plant) }
}

pub fn Sample.new(plant: Plant, taken: Size) -> Sample {
  claim result.taken == taken and result.is_from(plant)

  Sample {
    taken,
    ammonia: tenths(plant.water.ammonia),
    bulkiness: tenths(settling.bulkiness(plant.solids.aerating)),
    waste: tenths(plant.water.waste),
  }
}

fn tenths(value: F64) -> Tenths { (value * 10.0).round().to_int_clamped(low: 0) }

fn Sample.value(self, assay: Assay) -> Tenths {
  match assay {
    :ammonia => @ammonia
    :bulkiness => @bulkiness
    :waste => @waste
  }
}

// How many hours a test takes. It's spelled out again, so that a slip in the table breaks a claim.
pub spec fn Assay.wait(self) -> Int {
  match self {
    :ammonia => 48
    :bulkiness => 72
    :waste => 120
  }
}

pub fn Assay.due(self, taken: Size) -> Hour {
  claim result == taken + @wait()

  taken + @days * 24
}

// The one way to learn what's in a sample.
fn Sample.finding(self, assay: Assay, now: Hour) -> Tenths? {
  claim if now - @taken < assay.wait() { result is none } else { result == @value(assay) }

  if now < assay.due(@taken) { none } else { @value(assay) }
}

// A sample's row in the lab's table.
pub data Line { taken: Size, ammonia: Int?, bulkiness: Int?, waste: Int? }
pub Line is fields.Fields

pub spec fn Line.finding(self, assay: Assay) -> Int? {
  match assay {
    :ammonia => @ammonia
    :bulkiness => @bulkiness
    :waste => @waste
  }
}

pub fn Sample.line(self, now: Hour) -> Line {
  Line {
    taken: @taken,
    ammonia: @finding(:ammonia, now),
    bulkiness: @finding(:bulkiness, now),
    waste: @finding(:waste, now),
  }
}

// A reported value, at the hour when its sample was taken.
pub data Point { taken: Size, value: Tenths }

// The points to plot, which are all of those that have been reported, and no others.
pub fn reported(samples: [Sample], assay: Assay, now: Hour) -> List<Point> {
  claim every point in result { now - point.taken >= assay.wait() }
  claim every point in result {
    any sample in samples {
      point.taken == sample.taken and point.value == sample.value(assay)
    }
  }

  claim every sample in samples {
    if now - sample.taken >= assay.wait() {
      result.has(Point { taken: sample.taken, value: sample.value(assay) })
    }
  }

  var points = List<Point>()
  for sample in samples {
    if sample.finding(assay, now) is some(value) {
      points.push(Point { taken: sample.taken, value })
    }
  }

  points
}

// When each of the samples that the lab is still working on was taken.
pub fn awaited(samples: [Sample], assay: Assay, now: Hour) -> List<Hour> {
  samples.filter(sample => sample.finding(assay, now) is none).map(sample => sample.taken)
}
