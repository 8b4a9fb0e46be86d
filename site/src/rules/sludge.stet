// Sludge is a mixture of living microbes and lifeless solids. It's weighed in whole grams, so that
// moving it about never loses any to rounding.

// A million tonnes, where a month brings the plant less than a hundred. Sums of weights this size
// can't overflow.
pub const most_grams = 1_000_000_000_000

pub type Grams = Int where 0 <= it <= most_grams

pub data Sludge {
  // These eat waste, and clump into flocs that sink.
  floc_formers: Grams = 0,
  // These eat waste too, but grow as threads that hold the flocs apart. They thrive on little air.
  filaments: Grams = 0,
  // These remove ammonia. They grow slowly, so they're the first to be lost and the last to return.
  nitrifiers: Grams = 0,
  // Grit and fiber from the sewer, which nothing eats.
  inert: Grams = 0,
}

pub fn Sludge.living(self) -> Size { @floc_formers + @filaments + @nitrifiers }

// What the claims mean by a weight.
pub spec fn Sludge.weight(self) -> Int { @floc_formers + @filaments + @nitrifiers + @inert }

pub fn Sludge.total(self) -> Size {
  claim result == @weight()

  @living() + @inert
}

pub fn Sludge.add(edit self, more: Sludge) {
  proved require @weight() + more.weight() <= most_grams
  claim @weight() == old @weight() + more.weight()

  @floc_formers += more.floc_formers
  @filaments += more.filaments
  @nitrifiers += more.nitrifiers
  @inert += more.inert
}

// Takes out a share of every ingredient. No share takes more than there is, or less than nothing.
pub fn Sludge.scoop(edit self, share: F64) -> Sludge {
  claim @weight() + result.weight() == old @weight()

  microbes = @scoop_living(share)
  Sludge { ..microbes, inert: take_share(edit @inert, share) }
}

// Takes out a share of the microbes, and leaves the inert solids.
pub fn Sludge.scoop_living(edit self, share: F64) -> Sludge {
  claim @weight() + result.weight() == old @weight()
  claim result.inert == 0

  Sludge {
    floc_formers: take_share(edit @floc_formers, share),
    filaments: take_share(edit @filaments, share),
    nitrifiers: take_share(edit @nitrifiers, share),
  }
}

// What share of this sludge a weight is.
pub fn Sludge.share_of(self, grams: F64) -> F64 {
  if @total() == 0 { 0.0 } else { grams / F64(@total()) }
}

pub fn whole_grams(grams: F64) -> Grams { grams.round().to_int_clamped(0, most_grams) }

fn take_share(edit grams: Grams, share: F64) -> Grams {
  taken = (F64(grams) * share).round().to_int_clamped(0, grams)
  grams -= taken
  taken
}
