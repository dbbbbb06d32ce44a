// The terms in which the state's claims are written. Only claims use these, and they're kept apart
// from the code that they check, however alike the two look.
part of state

spec fn is_saved(readings: Readings, sensor: Sensor, sample: Sample) -> Bool {
  readings.row((sensor.name, sample.at)) == sample.value
}

// Whether this is one of the corrected readings. Every correction that applies to it has to give
// its value, so a drop wins. If none applies, it has the value that was sent.
spec fn counts(
  readings: Readings,
  corrections: Corrections,
  sensor: Sensor,
  sample: Sample,
) -> Bool {
  opaque

  claim if result {
    readings.row((sensor.name, sample.at)) is some(sent)
      and is_saved(readings, sensor, Sample { at: sample.at, value: sent })
  }

  readings.row((sensor.name, sample.at)) is some(sent)
    and (sample.value == sent or any number: Int {
      corrections.row(number) is some(correction) and correction.applies_to(sensor, sample.at)
    })
    and every number: Int {
      if corrections.row(number) is some(correction) and correction.applies_to(sensor, sample.at) {
        correction.gives(sent, sample.value)
      }
    }
}

spec fn State.a_reading_counts_in(self, hour: Int) -> Bool {
  any sensor: Sensor {
    any sample: Sample {
      hour <= sample.at < hour + hour_size and counts(@readings, @corrections, sensor, sample)
    }
  }
}

spec fn are_apart(corrections: Corrections) -> Bool {
  every i: Int {
    every j: Int {
      if i != j and corrections.row(i) is some(a) and corrections.row(j) is some(b) {
        a != b and not a.overlaps(b)
      }
    }
  }
}

pub spec fn State.has(self, reading: Reading) -> Bool {
  is_saved(@readings, reading.sensor, reading.sample)
}

pub spec fn State.conflicts_with(self, reading: Reading) -> Bool {
  @readings.row((reading.sensor.name, reading.sample.at)) is some(kept)
    and kept != reading.sample.value
}

spec fn has_same_notes(a: State, b: State) -> Bool {
  every day: Date { a.notes.row(day) == b.notes.row(day) }
}

spec fn has_just(timeline: Timeline, readings: Readings, corrections: Corrections) -> Bool {
  every sensor: Sensor {
    every sample: Sample {
      timeline.has(sensor, sample) == counts(readings, corrections, sensor, sample)
    }
  }
}

// Whether the timeline has just the corrected readings, of those that can affect these seconds.
spec fn mirrors(
  timeline: Timeline,
  readings: Readings,
  corrections: Corrections,
  from: Int,
  to: Int,
) -> Bool {
  every sensor: Sensor {
    every sample: Sample {
      if from - reach(sensor) < sample.at < to {
        timeline.has(sensor, sample) == counts(readings, corrections, sensor, sample)
      }
    }
  }
}

// Whether it's what the corrected readings give for these seconds.
spec fn is_fresh(
  summary: Summary,
  readings: Readings,
  corrections: Corrections,
  from: Int,
  to: Int,
  threshold: Threshold,
) -> Bool {
  summary.tally.counted() == to - from and every timeline: Timeline {
    if mirrors(timeline, readings, corrections, from, to) {
      summary.describes(timeline, from, to, threshold)
    }
  }
}

spec fn is_silent(readings: Readings, from: Int, to: Int) -> Bool {
  every sensor: Sensor {
    every sample: Sample {
      not (is_saved(readings, sensor, sample) and figures.touches(sensor, sample, from, to))
    }
  }
}

spec fn is_within_reach(correction: Correction, hour: Int) -> Bool {
  hour >= hour_of(correction.span.from)
    and not (correction.span.to is some(end) and hour >= end + reach(correction.sensor))
}

spec fn State.is_valid_at(self, hour: Int) -> Bool {
  match @hours.row(hour) {
    none => is_silent(@readings, hour, hour + hour_size)
    some(Hour { summary: some(whole) }) =>
      is_fresh(whole, @readings, @corrections, hour, hour + hour_size, @threshold)
    some(_) => true
  }
}

// No corrections clash, no settled hour is out of date, and no reading stands in an hour that has
// no row.
spec fn State.is_valid(self) -> Bool {
  are_apart(@corrections) and every hour: Int {
    if hour.floor_mod(hour_size) == 0 { @is_valid_at(hour) }
  }
}

pub proof fn new_state_is_valid() { claim State {}.is_valid() }
