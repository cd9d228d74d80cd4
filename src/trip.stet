// What a phone records during a trip.

// Positions are in hundred-thousandths of a degree, which are about 1.1 m.
pub const units_per_degree = 100_000

pub type Latitude = Int where -90 * units_per_degree <= it <= 90 * units_per_degree
pub type Longitude = Int where -180 * units_per_degree <= it <= 180 * units_per_degree

// Seconds from any starting point that the phone likes, such as the start of the trip.
pub type Second = Int where 0 <= it <= 0xffff_ffff

pub data Sample {
  second: Second,
  latitude: Latitude,
  longitude: Longitude,
  accuracy: u8,  // the phone's own estimate of its error in meters, or 0 if it has none
}

// When the passenger was aboard, on the samples' clock.
pub data Order { pickup: Second, dropoff: Second } where pickup < dropoff

// The samples from the pickup to the drop-off, both included.
pub spec fn Order.aboard(self, recording: [Sample]) -> [Sample] {
  recording.filter(sample => not (sample.second < @pickup or sample.second > @dropoff))
}

// What's measured: the seconds when a trip begins and ends, and its samples.
pub data Trip { from: Second, until: Second, samples: List<Sample> }

// Without an order, the trip is the whole recording. Returns none if it has under two samples.
pub fn Trip.of(recording: [Sample], order: Order? = none) -> Trip? {
  claim if order is some(times) {
    match result {
      some(trip) => trip.from == times.pickup
        and trip.until == times.dropoff
        and trip.samples == times.aboard(recording)
        and trip.samples.size >= 2
      none => times.aboard(recording).size < 2
    }
  }

  claim if order is none {
    match result {
      some(trip) => trip.samples == recording
        and recording.size >= 2
        and trip.from == recording[0].second
        and trip.until == recording[recording.size - 1].second
      none => recording.size < 2
    }
  }

  (first, last) = (try recording.first(), try recording.last())
  trip = match order {
    none => Trip { from: first.second, until: last.second, samples: copy recording }
    some(Order { pickup, dropoff }) => Trip {
      from: pickup,
      until: dropoff,
      samples: recording.filter(sample => pickup <= sample.second <= dropoff),
    }
  }

  if trip.samples.size < 2 { none } else { trip }
}

// The meters that the platform paid for.
pub type Paid = Int where 1 <= it <= 1_000_000

// A period that's long enough to be a gap. The claims have their own 30 and 100, from README.md, so
// that a change to the code's constants can't change what they say.
pub data LongPeriod { from: Second, until: Second } where until - from > 30

// Whether the time from `from` to `until` ends before the period or begins after it.
pub spec fn LongPeriod.is_clear_of(self, from: Int, until: Int) -> Bool {
  until <= @from or @until <= from
}

pub spec fn LongPeriod.is_within(self, from: Int, until: Int) -> Bool {
  from <= @from and @until <= until
}

// No sample that's good enough to use was taken inside the period.
pub spec fn is_silent(samples: [Sample], period: LongPeriod) -> Bool {
  every sample in samples {
    sample.accuracy > 100 or period.is_clear_of(sample.second, sample.second)
  }
}
