// Adds the corrected readings up. An hour's summary only spares a report the work, and is thrown
// away whenever something could change it.
part of state

const hour_size = 3600

// An hour is settled if it has a summary, and stale otherwise.
data Hour { summary: Summary? }

const stale: Hour = Hour { summary: none }

// A release that changes how hours are summarized has to make the saved ones stale, by a new
// version. earlier_hours.stet has the old ones.
Hour is store.Row {
  version = 4
  fn upgrade(take _old: HourV3) -> Hour { stale }
}

fn hour_of(second: Int) -> Int { second - second.floor_mod(hour_size) }

// Returns the hour of the first reading that counts.
pub fn State.first_hour(self) -> Int? {
  // A report with no dates leaves out no reading that counts, and begins with one.
  claim if @is_valid() {
    every sensor: Sensor {
      every sample: Sample {
        if counts(@readings, @corrections, sensor, sample) {
          result is some(hour) and hour <= sample.at
        }
      }
    }
  }

  claim if @is_valid() and result is some(hour) { @a_reading_counts_in(hour) }

  proof every_reading_has_its_hour(self)
  for row in @hours.all() {
    invariant if @is_valid() {
      every hour: Int {
        if @hours.row(hour) is not none and _rest.rows_left().get(hour) is none {
          not @a_reading_counts_in(hour)
        }
      }
    }

    if @has_corrected_sample_in(row.key()) { return row.key() }
  }

  none
}

fn State.has_corrected_sample_in(self, hour: Int) -> Bool {
  claim if @is_valid() { result == @a_reading_counts_in(hour) }

  for done, sensor in Sensor.all {
    invariant if @is_valid() {
      every earlier: Sensor {
        every sample: Sample {
          not (Int(earlier) < done
            and hour <= sample.at < hour + hour_size
            and counts(@readings, @corrections, earlier, sample))
        }
      }
    }

    if not @corrected_samples(sensor, hour, hour + hour_size).is_empty() { return true }
  }

  false
}

pub fn State.summarize(self, from: Int, to: Int) -> Summary {
  // Every second is counted once.
  claim if @is_valid() and from <= to { result.tally.counted() == to - from }

  // Each figure is what all the corrected readings give, whenever they and the corrections came,
  // and whatever was settled.
  claim if @is_valid() and from <= to {
    every timeline: Timeline {
      if has_just(timeline, @readings, @corrections) {
        result.describes(timeline, from, to, @threshold)
      }
    }
  }

  var total = Summary {}, start = from
  while start < to {
    invariant if @is_valid() {
      is_fresh(total, @readings, @corrections, from, start, @threshold)
    }

    end = min(hour_of(start) + hour_size, to)
    part = @summarize_within_hour(start, end)
    spec earlier = total
    total.add(part)
    proof fresh_parts_join(
      earlier, part, total, @readings, @corrections, from, start, end, @threshold,
    )
    start = end
  }

  total
}

fn State.summarize_within_hour(self, from: Int, to: Int) -> Summary {
  proved require from < to <= hour_of(from) + hour_size
  claim if @is_valid() {
    is_fresh(result, @readings, @corrections, from, to, @threshold)
  }

  match @hours.get(hour_of(from)) {
    none => {
      var silent = Summary {}
      silent.tally.add_unknown_seconds(to - from)
      proof silence_is_fresh(silent, @readings, @corrections, from, to, @threshold)
      silent
    }
    some(Hour { summary: some(whole) }) if to - from == hour_size => whole
    some(_) => @summarize_readings(from, to)
  }
}

fn State.summarize_readings(self, from: Int, to: Int) -> Summary {
  claim if are_apart(@corrections) {
    is_fresh(result, @readings, @corrections, from, to, @threshold)
  }

  timeline = @corrected_timeline(from, to)
  whole = summary.summarize(timeline, from, to, @threshold)
  proof any_mirror_will_do(whole, timeline, @readings, @corrections, from, to, @threshold)
  whole
}

// Returns the stale hours that have ended.
pub fn State.hours_to_settle(self, now: Int) -> List<Int> {
  var hours = List<Int>()
  for row in @hours.all().before(hour_of(now)) {
    if row.value() == stale { hours.push(row.key()) }
  }

  hours
}

pub fn State.settle(edit self, hour: Int) {
  claim if (old self).is_valid() { @is_valid() }
  claim has_same_notes(self, old self)

  @hours.put(hour, Hour { summary: @summarize_readings(hour, hour + hour_size) })
}

// It applies to the past too, since the owner can only find the right one by looking at reports.
pub fn State.set_threshold(edit self, threshold: Threshold) {
  claim @threshold == threshold
  claim if (old self).is_valid() { @is_valid() }
  claim has_same_notes(self, old self)

  if threshold == @threshold { return }
  @threshold = threshold
  for hour in @hours.all().keys() { @hours.put(hour, stale) }
}
