// What the notebook saves. The readings are the record, and corrections are applied as they're
// read. An hour's summary only spares a report the work, and is thrown away whenever something
// could change it.
part proofs/state

import time { Date }
import server/saved_state
import server/store
import ./alignment { Timeline }
import ./calibration { Differences }
import ./correcting { Correction }
import ./figures
import ./modes { Threshold }
import ./restarts
import ./sensors { Hundredths, Reading, Sample, Sensor }
import ./summary { Summary }

const hour_size = 3600

// An hour is settled if it has a summary, and stale otherwise.
data Hour { summary: Summary? }

const stale: Hour = Hour { summary: none }

// A release that changes how hours are summarized has to make the saved ones stale.
Hour is store.Row {
  version = 4
  fn upgrade(take old: HourV3) -> Hour {
    _ = old.summary
    stale
  }
}

// These didn't say whether the outdoor temperature moved.
data HourV3 { summary: Summary? }

HourV3 is store.Row {
  version = 3
  fn upgrade(take old: HourV2) -> HourV3 {
    _ = old.summary
    HourV3 { summary: none }
  }
}

// These believed every reading of 0 W.
data HourV2 { summary: Summary? }

HourV2 is store.Row {
  version = 2
  fn upgrade(take _old: HourV1) -> HourV2 { HourV2 { summary: none } }
}

// These were summarized without the earliest pipe readings that could affect them.
type HourV1 = stale | settled(Summary)

HourV1 is store.Row

// What the owner changed in the heat pump's settings on one day.
pub data Note { text: Text }

// Every reading, by its sensor's name and its second.
type Readings = store.Table<(Text, Int), Hundredths, store.OnDisk>

// The corrections that are in force, by their numbers.
type Corrections = store.Table<Int, Correction>

pub type State {
  pub readonly notes: store.Table<Date, Note> = store.Table(),
  readings: Readings = store.Table(),
  // Every hour that a reading may affect, by its first second.
  hours: store.Table<Int, Hour> = store.Table(),
  pub readonly threshold: Threshold = 200,
  pub readonly corrections: Corrections = store.Table(),
  // This counts the removed ones too, so that no number is used again.
  corrections_made: Int = 0,
}

pub State is store.Tables

pub const database = saved_state.Database<State>.new()

pub State is saved_state.Stored {
  fn rules(before: State, after: State, edit tx: saved_state.Tx) {
    readings_are_kept = after.readings.all_old_rows(before.readings, _ => false)
    kept_readings = tx.keeps_rule("a saved reading is never changed or removed", readings_are_kept)
    proved require kept_readings

    if not tx.skips_proof {
      // No change leaves an hour's summary out of date.
      proved require if before.is_valid() { after.is_valid() }

      // No correction's number is used again.
      proved require after.corrections_made >= before.corrections_made
    }
  }
}

// ## Readings

// For how many seconds a reading can affect the figures.
fn reach(sensor: Sensor) -> Int { alignment.influence(sensor) + restarts.history }

// A sensor has one reading a second at most, and the first to arrive is kept. Returns false if that
// one has another value. Repeating a reading is harmless, so it can be retried.
pub fn State.record(edit self, reading: Reading) -> Bool {
  claim result == @has(reading)

  // It's added unless its second already has one, and nothing else is added or lost.
  claim every sensor: Sensor {
    every sample: Sample {
      is_saved(@readings, sensor, sample)
        == (is_saved(old @readings, sensor, sample)
          or (Reading { sensor, sample } == reading
            and (old @readings).row((sensor.name, sample.at)) is none))
    }
  }

  claim if (old self).is_valid() { @is_valid() }
  claim has_same_notes(self, old self)

  key: (Text, Int) = (reading.sensor.name, reading.sample.at)
  if @readings.get(key) is some(kept) { return kept == reading.sample.value }
  @readings.put(key, reading.sample.value)

  for hour in hour_of(reading.sample.at)..reading.sample.at + reach(reading.sensor) by hour_size {
    if @hours.get(hour) != stale { @hours.put(hour, stale) }
  }

  true
}

pub fn State.latest_sent(self, sensor: Sensor) -> Sample? {
  var newest_first = @readings.all().under(sensor.name).reversed()
  row = try newest_first.next()
  Sample { at: row.key().1, value: row.value() }
}

fn State.sent_samples(self, sensor: Sensor, from: Int, to: Int) -> List<Sample> {
  claim every sample: Sample {
    result.has(sample) == (from <= sample.at < to and is_saved(@readings, sensor, sample))
  }

  rows = @readings.all().from((sensor.name, from)).before((sensor.name, to))
  var samples = List<Sample>()
  for row in rows {
    invariant every sample: Sample {
      samples.has(sample)
        == (from <= sample.at < to
          and is_saved(@readings, sensor, sample)
          and _rest.rows_left().get((sensor.name, sample.at)) is none)
    }

    samples.push(Sample { at: row.key().1, value: row.value() })
  }

  samples
}

// Every figure goes by these, and not by what was sent.
fn State.corrected_samples(self, sensor: Sensor, from: Int, to: Int) -> List<Sample> {
  claim if are_apart(@corrections) {
    every sample: Sample {
      result.has(sample)
        == (from <= sample.at < to and counts(@readings, @corrections, sensor, sample))
    }
  }

  nearby = @corrections.all()
    .values()
    .filter(correction => correction.sensor == sensor and correction.span.has_any(from, to))

  // This spares `first_hour` from reading all of a long log that was dropped.
  whole_drop = nearby.first_where(one => one.adjustment is :drop and one.span.has_all(from, to))
  if whole_drop is some(dropped) {
    proof a_drop_wins(dropped, @readings, @corrections)
    return []
  }

  sent = @sent_samples(sensor, from, to)
  var samples = List<Sample>()
  for done, next in sent {
    invariant if are_apart(@corrections) {
      every sample: Sample {
        samples.has(sample)
          == (counts(@readings, @corrections, sensor, sample)
            and any earlier in sent[..done] { earlier.at == sample.at })
      }
    }

    proof nearby_corrections_decide(nearby, @readings, @corrections, sensor, next)
    if correcting.corrected(nearby, sensor, next) is some(sample) { samples.push(sample) }
  }

  samples
}

fn State.corrected_timeline(self, from: Int, to: Int) -> Timeline {
  claim if are_apart(@corrections) { mirrors(result, @readings, @corrections, from, to) }

  // A proof can't follow a read of the disk inside the closure that Timeline takes.
  samples = Sensor.all.map(sensor => @corrected_samples(sensor, from - reach(sensor), to))
  Timeline(sensor => samples[Int(sensor)])
}

fn State.summarize_readings(self, from: Int, to: Int) -> Summary {
  claim if are_apart(@corrections) {
    is_fresh(result, @readings, @corrections, from, to, @threshold)
  }

  timeline = @corrected_timeline(from, to)
  whole = summary.summarize(timeline, from, to, @threshold)
  proof any_mirror_will_do(whole, timeline, @readings, @corrections, from, to, @threshold)
  whole
}

// Covers the seconds from `from` up to `to`, which is left out.
pub fn State.compare_pipes(self, from: Int, to: Int) -> Differences {
  require from <= to
  claim if @is_valid() {
    every timeline: Timeline {
      if has_just(timeline, @readings, @corrections) {
        result.describes(timeline, from, to, @threshold)
      }
    }
  }

  timeline = @corrected_timeline(from - calibration.settling_time, to)
  found = calibration.compare_pipes(timeline, from, to, @threshold)
  prove every other: Timeline {
    if @is_valid() and has_just(other, @readings, @corrections) {
      found.describes(other, from, to, @threshold)
    }
  } by {
    if @is_valid() and has_just(other, @readings, @corrections) {
      calibration.only_nearby_samples_matter(found, timeline, other, from, to, @threshold)
    }
  }

  found
}

// ## Hours

fn hour_of(second: Int) -> Int { second - second.floor_mod(hour_size) }

// Returns the hour of the first reading that counts.
pub fn State.first_hour(self) -> Int? {
  // A report with no dates leaves out no reading that counts, and begins with one.
  claim if @is_valid() {
    every sensor: Sensor {
      every sample: Sample {
        if counts(@readings, @corrections, sensor, sample) {
          result is some(hour) and hour <= sample.at
        }
      }
    }
  }

  claim if @is_valid() and result is some(hour) { @a_reading_counts_in(hour) }

  proof every_reading_has_its_hour(self)
  for row in @hours.all() {
    invariant if @is_valid() {
      every hour: Int {
        if @hours.row(hour) is not none and _rest.rows_left().get(hour) is none {
          not @a_reading_counts_in(hour)
        }
      }
    }

    if @has_corrected_sample_in(row.key()) { return row.key() }
  }

  none
}

fn State.has_corrected_sample_in(self, hour: Int) -> Bool {
  claim if @is_valid() { result == @a_reading_counts_in(hour) }

  for done, sensor in Sensor.all {
    invariant if @is_valid() {
      every earlier: Sensor {
        every sample: Sample {
          not (Int(earlier) < done
            and hour <= sample.at < hour + hour_size
            and counts(@readings, @corrections, earlier, sample))
        }
      }
    }

    if not @corrected_samples(sensor, hour, hour + hour_size).is_empty() { return true }
  }

  false
}

// Covers the seconds from `from` up to `to`, which is left out.
pub fn State.summarize(self, from: Int, to: Int) -> Summary {
  // Every second is counted once.
  claim if @is_valid() and from <= to { result.tally.counted() == to - from }

  // Each figure is what all the corrected readings give, whenever they and the corrections came,
  // and whatever was settled.
  claim if @is_valid() and from <= to {
    every timeline: Timeline {
      if has_just(timeline, @readings, @corrections) {
        result.describes(timeline, from, to, @threshold)
      }
    }
  }

  var total = Summary {}, start = from
  while start < to {
    invariant if @is_valid() {
      is_fresh(total, @readings, @corrections, from, start, @threshold)
    }

    end = min(hour_of(start) + hour_size, to)
    part = @summarize_within_hour(start, end)
    spec earlier = total
    total.add(part)
    proof fresh_parts_join(
      earlier, part, total, @readings, @corrections, from, start, end, @threshold,
    )
    start = end
  }

  total
}

fn State.summarize_within_hour(self, from: Int, to: Int) -> Summary {
  proved require from < to <= hour_of(from) + hour_size
  claim if @is_valid() {
    is_fresh(result, @readings, @corrections, from, to, @threshold)
  }

  match @hours.get(hour_of(from)) {
    none => {
      var silent = Summary {}
      silent.tally.add_unknown_seconds(to - from)
      proof silence_is_fresh(silent, @readings, @corrections, from, to, @threshold)
      silent
    }
    some(Hour { summary: some(whole) }) if to - from == hour_size => whole
    some(_) => @summarize_readings(from, to)
  }
}

// Returns the stale hours that have ended.
pub fn State.hours_to_settle(self, now: Int) -> List<Int> {
  var hours = List<Int>()
  for row in @hours.all().before(hour_of(now)) {
    if row.value() == stale { hours.push(row.key()) }
  }

  hours
}

pub fn State.settle(edit self, hour: Int) {
  claim if (old self).is_valid() { @is_valid() }
  claim has_same_notes(self, old self)

  @hours.put(hour, Hour { summary: @summarize_readings(hour, hour + hour_size) })
}

// It applies to the past too, since the owner can only find the right one by looking at reports.
pub fn State.set_threshold(edit self, threshold: Threshold) {
  claim @threshold == threshold
  claim if (old self).is_valid() { @is_valid() }
  claim has_same_notes(self, old self)

  if threshold == @threshold { return }
  @threshold = threshold
  for hour in @hours.all().keys() { @hours.put(hour, stale) }
}

// ## Corrections

// `overlaps` has the lowest number of those that are in the way.
pub type Outcome = in_force(Int) | overlaps(Int)

// Repeating a correction is harmless, so it can be retried.
pub fn State.correct(edit self, correction: Correction) -> Outcome {
  // It keeps its number or gets the next one, and no other correction changes.
  claim if result is :in_force(given) {
    every number: Int {
      @corrections.row(number)
        == if number == given { correction } else { (old @corrections).row(number) }
    }
  }

  claim if result is :in_force(given) {
    if any number: Int { (old @corrections).row(number) == correction } {
      identical(self, old self)
    } else {
      given == @corrections_made == old @corrections_made + 1
    }
  }

  // It's refused only for an overlap, and that changes nothing.
  claim if result is :overlaps(named) {
    identical(self, old self)
      and @corrections.row(named) is some(other)
      and other.overlaps(correction)
      and every number: Int {
        if @corrections.row(number) is some(one) {
          one != correction and (number >= named or not one.overlaps(correction))
        }
      }
  }

  claim if (old self).is_valid() { @is_valid() }
  claim has_same_notes(self, old self)

  listed = @corrections.all().to_list()
  if listed.first_where(row => row.1 == correction) is some(same) { return :in_force(same.0) }
  if listed.first_where(row => row.1.clashes_with(correction)) is some(other) {
    return :overlaps(other.0)
  }

  @corrections_made += 1
  @corrections.insert(@corrections_made, correction)
  @unsettle(correction)
  proof other_hours_stay_valid(old self, self, @corrections_made, correction)
  :in_force(@corrections_made)
}

// Returns false if there's no such correction.
pub fn State.uncorrect(edit self, number: Int) -> Bool {
  claim result == ((old @corrections).row(number) is not none)
  claim every other: Int {
    @corrections.row(other) == if other == number { none } else { (old @corrections).row(other) }
  }

  claim if (old self).is_valid() { @is_valid() }
  claim has_same_notes(self, old self)

  correction = @corrections.get(number) else return false
  @corrections.remove(number)
  @unsettle(correction)
  proof other_hours_stay_valid(old self, self, number, correction)
  true
}

// Throws away the summaries that the correction can affect, and keeps the others.
fn State.unsettle(edit self, correction: Correction) {
  claim every hour: Int {
    @hours.row(hour)
      == if (old @hours).row(hour) is not none and is_within_reach(correction, hour) {
        stale
      } else {
        (old @hours).row(hour)
      }
  }

  end = correction.span.to.map(to => to + reach(correction.sensor))
  hours = @hours.all().from(hour_of(correction.span.from)).before(end).keys()
  for done, hour in hours {
    invariant every other: Int {
      @hours.row(other) == if hours[..done].has(other) { stale } else { (old @hours).row(other) }
    }

    @hours.put(hour, stale)
  }
}

// ## Notes

// Returns false if the day has another note. Repeating a note is harmless, so it can be retried.
pub fn State.add_note(edit self, date: Date, text: Str) -> Bool {
  claim result == (@notes.row(date)?.text == text)
  claim result or (old @notes).row(date) is not none

  // No note is overwritten.
  claim every day: Date {
    if (old @notes).row(day) is some(note) { @notes.row(day) == note }
  }

  if @notes.get(date) is some(note) { return note.text == text }
  @notes.insert(date, Note { text })
  true
}

// Returns false if the day has no note.
pub fn State.forget_note(edit self, date: Date) -> Bool {
  claim every day: Date {
    @notes.row(day) == if day == date { none } else { (old @notes).row(day) }
  }

  if not @notes.has(date) { return false }
  @notes.remove(date)
  true
}

// ## Terms for the claims

spec fn is_saved(readings: Readings, sensor: Sensor, sample: Sample) -> Bool {
  readings.row((sensor.name, sample.at)) == sample.value
}

// Whether this is one of the corrected readings. Every correction that applies to it has to give
// its value, so a drop wins. If none applies, it has the value that was sent.
spec fn counts(
  readings: Readings,
  corrections: Corrections,
  sensor: Sensor,
  sample: Sample,
) -> Bool {
  opaque

  claim if result {
    readings.row((sensor.name, sample.at)) is some(sent)
      and is_saved(readings, sensor, Sample { at: sample.at, value: sent })
  }

  readings.row((sensor.name, sample.at)) is some(sent)
    and (sample.value == sent or any number: Int {
      corrections.row(number) is some(correction) and correction.applies_to(sensor, sample.at)
    })
    and every number: Int {
      if corrections.row(number) is some(correction) and correction.applies_to(sensor, sample.at) {
        correction.gives(sent, sample.value)
      }
    }
}

spec fn State.a_reading_counts_in(self, hour: Int) -> Bool {
  any sensor: Sensor {
    any sample: Sample {
      hour <= sample.at < hour + hour_size and counts(@readings, @corrections, sensor, sample)
    }
  }
}

spec fn are_apart(corrections: Corrections) -> Bool {
  every i: Int {
    every j: Int {
      if i != j and corrections.row(i) is some(a) and corrections.row(j) is some(b) {
        a != b and not a.overlaps(b)
      }
    }
  }
}

pub spec fn State.has(self, reading: Reading) -> Bool {
  is_saved(@readings, reading.sensor, reading.sample)
}

pub spec fn State.conflicts_with(self, reading: Reading) -> Bool {
  @readings.row((reading.sensor.name, reading.sample.at)) is some(kept)
    and kept != reading.sample.value
}

spec fn has_same_notes(a: State, b: State) -> Bool {
  every day: Date { a.notes.row(day) == b.notes.row(day) }
}

spec fn has_just(timeline: Timeline, readings: Readings, corrections: Corrections) -> Bool {
  every sensor: Sensor {
    every sample: Sample {
      timeline.has(sensor, sample) == counts(readings, corrections, sensor, sample)
    }
  }
}

// Whether the timeline has just the corrected readings, of those that can affect this period.
spec fn mirrors(
  timeline: Timeline,
  readings: Readings,
  corrections: Corrections,
  from: Int,
  to: Int,
) -> Bool {
  every sensor: Sensor {
    every sample: Sample {
      if from - reach(sensor) < sample.at < to {
        timeline.has(sensor, sample) == counts(readings, corrections, sensor, sample)
      }
    }
  }
}

// Whether it's what the corrected readings give for this period.
spec fn is_fresh(
  summary: Summary,
  readings: Readings,
  corrections: Corrections,
  from: Int,
  to: Int,
  threshold: Threshold,
) -> Bool {
  summary.tally.counted() == to - from and every timeline: Timeline {
    if mirrors(timeline, readings, corrections, from, to) {
      summary.describes(timeline, from, to, threshold)
    }
  }
}

spec fn is_silent(readings: Readings, from: Int, to: Int) -> Bool {
  every sensor: Sensor {
    every sample: Sample {
      not (is_saved(readings, sensor, sample) and figures.touches(sensor, sample, from, to))
    }
  }
}

spec fn is_within_reach(correction: Correction, hour: Int) -> Bool {
  hour >= hour_of(correction.span.from)
    and not (correction.span.to is some(end) and hour >= end + reach(correction.sensor))
}

spec fn State.is_valid_at(self, hour: Int) -> Bool {
  match @hours.row(hour) {
    none => is_silent(@readings, hour, hour + hour_size)
    some(Hour { summary: some(whole) }) =>
      is_fresh(whole, @readings, @corrections, hour, hour + hour_size, @threshold)
    some(_) => true
  }
}

// No corrections clash, no settled hour is out of date, and no reading stands in an hour that has
// no row.
spec fn State.is_valid(self) -> Bool {
  are_apart(@corrections) and every hour: Int {
    if hour.floor_mod(hour_size) == 0 { @is_valid_at(hour) }
  }
}

pub proof fn new_state_is_valid() { claim State {}.is_valid() }
