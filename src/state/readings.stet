// Records the readings, and reads them back, as they were sent or as corrected.
part of state

// For how many seconds a reading can affect the figures.
fn reach(sensor: Sensor) -> Int { alignment.influence(sensor) + restarts.history }

// A sensor has one reading a second at most, and the first to arrive is kept. Returns false if that
// one has another value. Repeating a reading is harmless, so it can be retried.
pub fn State.record(edit self, reading: Reading) -> Bool {
  claim result == @has(reading)

  // It's added unless its second already has one, and nothing else is added or lost.
  claim every sensor: Sensor {
    every sample: Sample {
      is_saved(@readings, sensor, sample)
        == (is_saved(old @readings, sensor, sample)
          or (Reading { sensor, sample } == reading
            and (old @readings).row((sensor.name, sample.at)) is none))
    }
  }

  claim if (old self).is_valid() { @is_valid() }
  claim has_same_notes(self, old self)

  key: (Text, Int) = (reading.sensor.name, reading.sample.at)
  if @readings.get(key) is some(kept) { return kept == reading.sample.value }
  @readings.put(key, reading.sample.value)

  for hour in hour_of(reading.sample.at)..reading.sample.at + reach(reading.sensor) by hour_size {
    if @hours.get(hour) != stale { @hours.put(hour, stale) }
  }

  true
}

pub fn State.latest_sent(self, sensor: Sensor) -> Sample? {
  var newest_first = @readings.all().under(sensor.name).reversed()
  row = try newest_first.next()
  Sample { at: row.key().1, value: row.value() }
}

fn State.sent_samples(self, sensor: Sensor, from: Int, to: Int) -> List<Sample> {
  claim every sample: Sample {
    result.has(sample) == (from <= sample.at < to and is_saved(@readings, sensor, sample))
  }

  rows = @readings.all().from((sensor.name, from)).before((sensor.name, to))
  var samples = List<Sample>()
  for row in rows {
    invariant every sample: Sample {
      samples.has(sample)
        == (from <= sample.at < to
          and is_saved(@readings, sensor, sample)
          and _rest.rows_left().get((sensor.name, sample.at)) is none)
    }

    samples.push(Sample { at: row.key().1, value: row.value() })
  }

  samples
}

// Every figure goes by these, and not by what was sent.
fn State.corrected_samples(self, sensor: Sensor, from: Int, to: Int) -> List<Sample> {
  require from < to
  claim if are_apart(@corrections) {
    every sample: Sample {
      result.has(sample)
        == (from <= sample.at < to and counts(@readings, @corrections, sensor, sample))
    }
  }

  wanted = Span { from, to }
  nearby = @corrections.all()
    .values()
    .filter(correction => correction.sensor == sensor and correction.span.has_any(wanted))

  // Without this step, the lemmas below take the prover a long search.
  prove every correction in nearby {
    any number: Int { @corrections.row(number) == correction }
  }

  // This spares `first_hour` from reading all of a long log that was dropped.
  whole_drop = nearby.first_where(one => one.adjustment is :drop and one.span.has_all(wanted))
  if whole_drop is some(dropped) {
    proof a_drop_wins(dropped, @readings, @corrections)
    return []
  }

  sent = @sent_samples(sensor, from, to)
  var samples = List<Sample>()
  for done, next in sent {
    invariant if are_apart(@corrections) {
      every sample: Sample {
        samples.has(sample)
          == (counts(@readings, @corrections, sensor, sample)
            and any earlier in sent[..done] { earlier.at == sample.at })
      }
    }

    proof nearby_corrections_decide(nearby, @readings, @corrections, sensor, next)
    if correcting.corrected(nearby, sensor, next) is some(sample) { samples.push(sample) }
  }

  samples
}

fn State.corrected_timeline(self, from: Int, to: Int) -> Timeline {
  claim if are_apart(@corrections) { mirrors(result, @readings, @corrections, from, to) }

  // A proof can't follow a read of the disk inside the closure that Timeline takes.
  samples = Sensor.all.map(sensor => @corrected_samples(sensor, from - reach(sensor), to))
  Timeline(sensor => samples[Int(sensor)])
}

pub fn State.calibrate(self, from: Int, to: Int) -> Differences {
  require from <= to
  claim if @is_valid() {
    every timeline: Timeline {
      if has_just(timeline, @readings, @corrections) {
        result.describes(timeline, from, to, @threshold)
      }
    }
  }

  timeline = @corrected_timeline(from - calibration.settling_time, to)
  found = calibration.calibrate(timeline, from, to, @threshold)
  prove every other: Timeline {
    if @is_valid() and has_just(other, @readings, @corrections) {
      found.describes(other, from, to, @threshold)
    }
  } by {
    if @is_valid() and has_just(other, @readings, @corrections) {
      calibration.only_nearby_samples_matter(found, timeline, other, from, to, @threshold)
    }
  }

  found
}
