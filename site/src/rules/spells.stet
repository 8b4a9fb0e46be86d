// Spells of cloudy discharge, each of which gets an explanation of its own.
import ./calendar { Hour }
import ./controls { Change }
import ./periods { Period, highest }
import ./shifts { handover }
import ./targets { cloudy_above }

// Water that clears overnight and clouds again the next day is still the same trouble.
const longest_lull = 18

// A spell is explained by its first day. After that, a jump of this many mg/L over the past day's
// worst is new trouble.
const day_hours = 24
const flare = 15.0

// These first hours show what brought a spell on, whatever came later that day.
const opening_hours = 6

// A spell that drags on is explained again after this many hours.
const hours_to_next = 72

// So is one that clouds again after this many clear hours, if she has moved a control meanwhile.
const telling_lull = 6

// `first` and `last` are both cloudy hours.
pub data Spell { first: Size, last: Size } where first <= last

pub fn Spell.hours(self) -> Period { Period { first: @first, last: @last } }

// Whether a spell that began at that hour did so in water that was cloudy already.
pub fn is_flare(cloudiness: [F64], first: Size) -> Bool {
  require first < cloudiness.size

  first > 0 and cloudiness[first - 1] > cloudy_above
}

// An entry in the list of explanations: a spell, and the hour from which it's explained.
pub data Entry { spell: Spell, key first: Size } where spell.first <= first <= spell.last

// The hours that an entry's explanation covers: a spell's first day, or a later one. A day is cut
// short if its spell ends sooner.
pub type Day = first(Period) | later(Period)

pub fn Entry.day(self) -> Day {
  claim result.hours() == Period { first: @first, last: min(@spell.last, @first + 23) }
  claim result.last() == min(@spell.last, @first + 23)
  claim (result is :first(_)) == (@first == @spell.first)

  hours = Period { first: @first, last: min(@spell.last, @first + day_hours - 1) }
  if @first == @spell.first { :first(hours) } else { :later(hours) }
}

pub fn Day.hours(self) -> Period {
  match self {
    :first(hours) | :later(hours) => hours
  }
}

pub fn Day.last(self) -> Size { @hours().last }

// Whether the water is cloudy now, with some of the day still to come.
pub fn Day.is_unfolding(self, now: Hour) -> Bool {
  @last() == now and now < @hours().first + day_hours - 1
}

// The opening hours of a spell's first day.
pub fn opening(day: Period) -> Period {
  claim result == Period { ..day, last: min(day.last, day.first + 5) }

  Period { ..day, last: min(day.last, day.first + opening_hours - 1) }
}

// How far over the limit the water was, added up over all the hours.
pub fn excess(cloudiness: [F64]) -> F64 {
  cloudiness.sum(reading => max(reading - cloudy_above, 0.0))
}

pub fn find(cloudiness: [F64]) -> List<Spell> {
  claim every spell in result {
    spell.last < cloudiness.size
      and not (cloudiness[spell.first] <= 30.0)
      and not (cloudiness[spell.last] <= 30.0)
  }

  // Each cloudy hour is in a spell, and so gets an explanation. No two spells overlap.
  claim every hour, reading in cloudiness {
    if reading > 30.0 {
      any spell in result { spell.first <= hour <= spell.last }
    }
  }

  claim every i in 1..result.size { result[i - 1].last < result[i].first }
  claim never panics

  var found = List<Spell>()
  for hour, reading in cloudiness {
    if reading <= cloudy_above { continue }
    if found.last() is some(latest) and latest.runs_on_to(hour, cloudiness) {
      found[found.size - 1].last = hour
    } else {
      found.push(Spell { first: hour, last: hour })
    }
  }

  found
}

spec fn clouds_afresh(cloudiness: [F64], hour: Int) -> Bool {
  6 <= hour < cloudiness.size
    and cloudiness[hour] > 30.0
    and every earlier in hour - 6..hour { cloudiness[earlier] <= 30.0 }
}

// An entry for the start of each spell, and for each hour at which that's explained again.
pub fn to_explain(cloudiness: [F64], changes: [Change]) -> List<Entry> {
  // No cloudy hour is three days past the start of an explanation of its spell.
  claim every hour, reading in cloudiness {
    if reading > 30.0 {
      any entry in result {
        entry.first <= hour <= entry.spell.last and hour < entry.first + 72
      }
    }
  }

  // If the water clouds after six clear hours, an explanation has begun since each earlier move of
  // hers, and so can name it.
  claim every hour in 0..cloudiness.size, change in changes {
    if handover <= change.hour < hour and clouds_afresh(cloudiness, hour) {
      any entry in result { change.hour < entry.first <= hour <= entry.spell.last }
    }
  }

  claim every entry in result { find(cloudiness).has(entry.spell) }

  claim never panics

  found = find(cloudiness)
  entries = found.flat_map(spell => spell.entries(cloudiness, changes))
  prove every spell in found, hour in spell.first..=spell.last, change in changes {
    if handover <= change.hour < hour and clouds_afresh(cloudiness, hour) {
      any entry in entries { change.hour < entry.first <= hour <= entry.spell.last }
    }
  }

  entries
}

fn Spell.entries(self, cloudiness: [F64], changes: [Change]) -> List<Entry> {
  require @last < cloudiness.size
  claim every entry in result { entry.spell == self }
  claim every hour in @first..=@last {
    if cloudiness[hour] > 30.0 {
      any entry in result { entry.first <= hour < entry.first + 72 }
    }
  }

  claim every hour in @first..=@last, change in changes {
    if handover <= change.hour < hour and clouds_afresh(cloudiness, hour) {
      any entry in result { change.hour < entry.first <= hour }
    }
  }

  var found: List<Entry> = [Entry { spell: self, first: @first }], began = @first
  for hour in @first..=@last {
    invariant began <= hour and any entry in found { entry.first == began }

    may_be_her_doing = follows_lull(cloudiness, hour)
      and changes.any(change => max(began, handover) <= change.hour < hour)
    if cloudiness[hour] > cloudy_above and (hour - began >= hours_to_next or may_be_her_doing) {
      found.push(Entry { spell: self, first: hour })
      began = hour
    }
  }

  found
}

fn follows_lull(cloudiness: [F64], hour: Hour) -> Bool {
  require hour < cloudiness.size

  hour >= telling_lull
    and cloudiness[hour - telling_lull..hour].all(reading => reading <= cloudy_above)
}

// The length and the peak are the whole spell's, whichever day of it is explained.
pub data Extent { entry: Entry, cloudy_hours: Int, peak: F64 }

// The explanation that begins at that hour, or else the latest.
pub fn pick(cloudiness: [F64], changes: [Change], first: Hour?) -> Extent? {
  claim if result is some(picked) { picked.entry.spell.last < cloudiness.size }
  claim never panics

  all = to_explain(cloudiness, changes)
  entry = try (all.first_where(other => other.first == first) else all.last())
  hours = entry.spell.hours()
  Extent { entry, cloudy_hours: hours.cloudy_hours(cloudiness), peak: hours.peak(cloudiness) }
}

fn Spell.runs_on_to(self, hour: Hour, cloudiness: [F64]) -> Bool {
  require hour < cloudiness.size

  if hour - @last - 1 > longest_lull { return false }
  if hour - @first < day_hours { return true }

  // A flare takes a few hours to build, so those are left out of what it has to beat.
  cloudiness[hour] < highest(cloudiness[hour - day_hours..hour - 3]) + flare
}

test "clear water, even at the limit, has no spells" {
  expect find([]) == [] and find([8.0, 30.0]) == []
}

test "a short lull doesn't end a spell, but a long one does" {
  readings = List.filled(2, 40.0) + List.filled(18, 8.0) + [55.0] + List.filled(19, 8.0) + [31.0]
  expect find(readings) == [Spell { first: 0, last: 20 }, Spell { first: 40, last: 40 }]
  hours = find(readings)[0].hours()
  expect hours.cloudy_hours(readings) == 3 and hours.peak(readings) == 55.0
}

test "a flare in the middle of a long spell starts another" {
  readings = List.filled(60, 35.0) + [42.0, 49.0, 56.0, 90.0, 35.0]
  expect find(readings) == [Spell { first: 0, last: 61 }, Spell { first: 62, last: 64 }]
  expect Period { first: 60, last: 62 }.average(readings) == 49.0
  expect to_explain(readings, []).map(entry => entry.day().last()) == [23, 64]
}

test "the latest spell is picked, unless another began at the hour that's asked for" {
  readings = [40.0, 8.0, 55.0] + List.filled(19, 8.0) + [31.0]
  (early, late) = (Spell { first: 0, last: 2 }, Spell { first: 22, last: 22 })
  latest = Extent { entry: Entry { spell: late, first: 22 }, cloudy_hours: 1, peak: 31.0 }
  expect pick(readings, [], none) == latest
    and pick(readings, [], 2) == latest
    and pick([8.0], [], 0) is none
  expect pick(readings, [], 0)
    == Extent { entry: Entry { spell: early, first: 0 }, cloudy_hours: 2, peak: 55.0 }
}

test "a later explanation waits out a lull, and the next is counted from it" {
  readings = [44.0] + List.filled(69, 35.0) + List.filled(10, 30.0) + List.filled(73, 35.0)
  expect to_explain(readings, []).map(entry => entry.day()) == [
    :first(Period { first: 0, last: 23 }),
    :later(Period { first: 80, last: 103 }),
    :later(Period { first: 152, last: 152 }),
  ]
  expect to_explain(readings[..152], []).size == 2

  entry = Entry { spell: Spell { first: 0, last: 152 }, first: 80 }
  expect pick(readings, [], 80) == Extent { entry, cloudy_hours: 143, peak: 44.0 }
}

test "a flare is a new spell, so the three days start again" {
  readings = List.filled(60, 35.0) + List.filled(73, 55.0)
  expect to_explain(readings, []).map(entry => (entry.first, entry.day() is :later(_)))
    == [(0, false), (60, false), (132, true)]
}
