// Hours in a row, and how cloudy the water was in them.
import ./targets { cloudy_above }

// It has both `first` and `last`, which may be the same hour.
pub data Period { first: Size, last: Size } where first <= last

// Here and below, `cloudiness` has a reading for every hour.
pub fn Period.cloudy_hours(self, cloudiness: [F64]) -> Int {
  require @last < cloudiness.size

  cloudiness[@first..=@last].count(reading => reading > cloudy_above)
}

pub fn Period.peak(self, cloudiness: [F64]) -> F64 {
  require @last < cloudiness.size

  highest(cloudiness[@first..=@last])
}

pub fn Period.average(self, cloudiness: [F64]) -> F64 {
  require @last < cloudiness.size

  cloudiness[@first..=@last].sum() / F64(@last - @first + 1)
}

pub fn highest(readings: [F64]) -> F64 {
  var most = 0.0
  for reading in readings { most = max(most, reading) }

  most
}
