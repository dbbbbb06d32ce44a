// Lemmas on the ways in which a summary comes to be fresh.
part of state

proof fn any_mirror_will_do(
  whole: Summary,
  timeline: Timeline,
  readings: Readings,
  corrections: Corrections,
  from: Int,
  to: Int,
  threshold: Threshold,
) {
  require whole.describes(timeline, from, to, threshold)
  require whole.tally.counted() == to - from
  claim if mirrors(timeline, readings, corrections, from, to) {
    is_fresh(whole, readings, corrections, from, to, threshold)
  }

  if not mirrors(timeline, readings, corrections, from, to) { return }
  prove every other: Timeline {
    if mirrors(other, readings, corrections, from, to) {
      whole.describes(other, from, to, threshold)
    }
  } by {
    if mirrors(other, readings, corrections, from, to) {
      figures.only_nearby_samples_matter(timeline, other, from, to, threshold)
    }
  }
}

proof fn silence_is_fresh(
  silent: Summary,
  readings: Readings,
  corrections: Corrections,
  from: Int,
  to: Int,
  threshold: Threshold,
) {
  require from <= to and silent.tally.counted() == to - from and silent.outdoor_course is :unknown
  require every figure: figures.Figure {
    silent.figure(figure) == if figure is :unknown_seconds { to - from } else { 0 }
  }

  claim if is_silent(readings, from, to) {
    is_fresh(silent, readings, corrections, from, to, threshold)
  }

  if is_silent(readings, from, to) {
    prove every timeline: Timeline {
      if mirrors(timeline, readings, corrections, from, to) {
        silent.describes(timeline, from, to, threshold)
      }
    } by {
      if mirrors(timeline, readings, corrections, from, to) {
        figures.silence_is_unknown(timeline, from, to, threshold)
      }
    }
  }
}

proof fn fresh_parts_join(
  first: Summary,
  second: Summary,
  joined: Summary,
  readings: Readings,
  corrections: Corrections,
  from: Int,
  cut: Int,
  to: Int,
  threshold: Threshold,
) {
  require from <= cut <= to
    and joined.tally.counted() == first.tally.counted() + second.tally.counted()
  require every figure: figures.Figure {
    joined.figure(figure) == first.figure(figure) + second.figure(figure)
  }

  require every value: Hundredths {
    joined.outdoor_course.stays_at(value)
      == (first.outdoor_course.stays_at(value) and second.outdoor_course.stays_at(value))
  }

  claim if is_fresh(first, readings, corrections, from, cut, threshold)
      and is_fresh(second, readings, corrections, cut, to, threshold) {
    is_fresh(joined, readings, corrections, from, to, threshold)
  }
}

proof fn nearby_corrections_decide(
  nearby: [Correction],
  readings: Readings,
  corrections: Corrections,
  sensor: Sensor,
  sent: Sample,
) {
  require is_saved(readings, sensor, sent)
  require every correction in nearby {
    any number: Int { corrections.row(number) == correction }
  }

  require every number: Int {
    if corrections.row(number) is some(correction) and correction.applies_to(sensor, sent.at) {
      nearby.has(correction)
    }
  }

  claim if are_apart(corrections) {
    every sample: Sample {
      (correcting.corrected(nearby, sensor, sent) == sample)
        == (sample.at == sent.at and counts(readings, corrections, sensor, sample))
    }
  }
}

proof fn a_drop_wins(dropped: Correction, readings: Readings, corrections: Corrections) {
  require dropped.adjustment is :drop and any number: Int { corrections.row(number) == dropped }
  claim every sample: Sample {
    not (dropped.applies_to(dropped.sensor, sample.at)
      and counts(readings, corrections, dropped.sensor, sample))
  }
}

// Making or removing a correction changes no figure outside its reach.
proof fn other_hours_stay_valid(before: State, after: State, number: Int, correction: Correction) {
  require identical(after.readings, before.readings) and after.threshold == before.threshold
  require every other: Int {
    other == number or after.corrections.row(other) == before.corrections.row(other)
  }

  require before.corrections.row(number) is none or before.corrections.row(number) == correction
  require after.corrections.row(number) is none or after.corrections.row(number) == correction
  require every hour: Int {
    after.hours.row(hour)
      == if before.hours.row(hour) is not none and is_within_reach(correction, hour) {
        stale
      } else {
        before.hours.row(hour)
      }
  }

  claim if before.is_valid() and are_apart(after.corrections) { after.is_valid() }

  prove every sensor: Sensor {
    every sample: Sample {
      correction.applies_to(sensor, sample.at)
        or counts(after.readings, after.corrections, sensor, sample)
          == counts(before.readings, before.corrections, sensor, sample)
    }
  }
}

proof fn every_reading_has_its_hour(state: State) {
  claim every sensor: Sensor {
    every sample: Sample {
      if state.is_valid() and counts(state.readings, state.corrections, sensor, sample) {
        state.hours.row(hour_of(sample.at)) is not none
          and state.a_reading_counts_in(hour_of(sample.at))
      }
    }
  }
}
