import random
import system { FakeDisk }
import server/rules
import server/saved_state_disk
import ./correcting { Adjustment, during }
import ./heating_days
import ./house

const start = 1_800_000_000
const end = start + 3 * hour_size

fn State.settle_all(edit self) {
  for hour in @hours_to_settle(end) { @settle(hour) }
}

type Minutes = Int where 1 <= it <= 15
type Offset = Int where 0 <= it < hour_size

test "late, repeated and shuffled readings give the same figures" (
  plan: [(house.Activity, Minutes); 5],
  offset: Offset,
  seed: u64,
) {
  readings = house.readings(start + offset, plan.map(part => (part.0, Int(part.1))))
  var arrivals = readings + readings, rng = random.new(seed), state = State {}
  rng.shuffle(edit arrivals)
  for reading in arrivals {
    expect state.record(reading)
    if rng.below(200) == 0 { state.settle_all() }
  }

  timeline = house.timeline(readings)
  expect state.summarize(start, end) == summary.summarize(timeline, start, end, 200)

  state.settle_all()
  expect state.hours_to_settle(end).is_empty()
  expect state.summarize(start + offset, end - offset)
    == summary.summarize(timeline, start + offset, end - offset, 200)
}

test "a late reading makes a restart needless in the next hour, which was already settled" {
  readings = house.readings(start + 40 * 60, [(:heating, 5), (:resting, 14), (:heating, 10)])
  var state = State {}
  for reading in readings {
    if reading.sample.at >= start + 45 * 60 { expect state.record(reading) }
  }

  state.settle_all()
  expect state.summarize(start + hour_size, end).starts == restarts.Starts { all: 1, needless: 0 }
  for reading in readings { expect state.record(reading) }
  expect state.summarize(start + hour_size, end).starts == restarts.Starts { all: 1, needless: 1 }
}

test "a new threshold applies to hours that were already settled" {
  var state = State {}
  for reading in house.readings(start, [(:heating, 60)]) { expect state.record(reading) }
  state.settle_all()
  expect state.summarize(start, start + hour_size).tally.in_mode(:heating).seconds == 3600
  state.set_threshold(1001)
  expect state.summarize(start, start + hour_size).tally.in_mode(:standby).seconds == 3600
}

test "a change that alters or removes a saved reading is refused"
    with Fs, Disk, FileInfo, FileControl = FakeDisk.new() {
  removes = each(true, false)
  with saved_state.Store = saved_state_disk.open_in(database, "data") {
    sample = Sample { at: start, value: 1000 }
    expect database.change(rules.no_caller(), (state, _) => state.record(Reading {
      sensor: :flow,
      sample,
    }))

    expect database.change(rules.no_caller(), (state, tx) => {
      tx.skip_proof()
      if removes {
        state.readings.remove(("flow", start))
      } else {
        state.readings.put(("flow", start), 1)
      }
    }) fails _

    expect store.read_state(database.state(), state => state.latest_sent(:flow)) == sample
  }
}

// ## The far edge of a reading's reach

// A sensor that reports the same value once a minute.
fn steady(sensor: Sensor, value: Int, from: Int, to: Int) -> List<Reading> {
  var readings = List<Reading>()
  for at in from..to by 60 {
    readings.push(Reading { sensor, sample: Sample { at, value: value * 100 } })
  }

  readings
}

// Everything here is at its limit. The late reading is the last that stood beside the other pipe's,
// and that one is the last to stand in the first second of a run. That second makes the run mostly
// room heating, the rest is the longest that's too short, and the start is counted on the hour.
test "a late pipe reading can make a restart needless that's counted 25 minutes later" {
  (pipe, other) = each((Sensor.supply_pipe, Sensor.radiator_pipe), (:radiator_pipe, :supply_pipe))
  hour = start + hour_size
  restart = hour - 180
  stop = restart - 899
  run = stop - 180
  late = Reading { sensor: pipe, sample: Sample { at: run - 238, value: 3000 } }
  on_time = steady(:flow, 10, run, hour)
    + steady(:return_pipe, 25, run, hour)
    + steady(pipe, 50, run, hour)
    + steady(other, 30, run - 119, run - 118)
    + steady(other, 30, run + 1, run + 90)
    + steady(other, 50, run + 90, hour)
    + steady(:electricity, 1000, run, stop)
    + steady(:electricity, 10, stop, restart)
    + steady(:electricity, 1000, restart, hour)

  var state = State {}
  for reading in on_time { expect state.record(reading) }
  state.settle_all()
  expect state.summarize(hour, end).starts == restarts.Starts { all: 1, needless: 0 }

  expect state.record(late)
  whole = summary.summarize(house.timeline([late] + on_time), start, end, 200)
  expect whole.starts == restarts.Starts { all: 1, needless: 1 }
  expect state.summarize(start, end) == whole
}

test "a late outdoor reading reaches an hour in which it stands for one second" {
  hour = start + hour_size
  var state = State {}
  for reading in steady(:flow, 10, hour, hour + 1) { expect state.record(reading) }
  state.settle_all()
  expect state.record(Reading { sensor: :outdoor, sample: Sample { at: hour - 1799, value: -250 } })
  expect state.summarize(hour, end).outdoor == summary.Average { seconds: 1, sum: -250 }
}

test "a late reading decides whether a zero is believed in an hour that was already settled" {
  hour = start + hour_size
  zero = hour - 119
  late = each(Sensor.flow, :supply_pipe, :return_pipe, :electricity)
  water = house.readings(zero - 119, [(:heating, 1)]) + house.readings(hour, [(:heating, 1)])
  var readings = water.filter(reading => reading.sensor is not :electricity)
  if late is :electricity {
    readings += steady(:electricity, 1000, zero - 180, zero - 179)
  }

  readings += steady(:electricity, 0, zero, zero + 1)

  var state = State {}
  for reading in readings {
    if reading.sensor != late or reading.sample.at >= zero { expect state.record(reading) }
  }

  state.settle_all()
  before = state.summarize(hour, end).tally.measured().seconds
  for reading in readings { expect state.record(reading) }
  after = state.summarize(hour, end).tally.measured().seconds
  expect (before, after) == if late is :electricity { (0, 1) } else { (1, 0) }
}

// ## Corrections

test "a correction that's made or removed unsettles just the hours that it can affect" {
  var state = State {}
  for reading in house.readings(start, [(:heating, 180)]) { expect state.record(reading) }
  state.settle_all()

  // A flow reading reaches 25 minutes.
  second_hour = start + hour_size
  minutes = each(35, 36)
  unsettled: List<Int> = if minutes == 35 { [second_hour] } else { [second_hour, end - hour_size] }
  correction = during(:flow, second_hour, second_hour + 60 * minutes, :times(2))
  expect state.correct(correction) == :in_force(1)
  expect state.hours_to_settle(end) == unsettled

  state.settle_all()
  expect state.correct(correction) == :in_force(1)
  expect state.hours_to_settle(end).is_empty()
  expect state.uncorrect(1)
  expect state.hours_to_settle(end) == unsettled
}

test "an overlap names the lowest number, and uses none up" {
  var state = State {}
  expect state.correct(during(:flow, 0, none, :drop)) == :in_force(1)
  expect state.correct(during(:flow, 120, 180, :times(2))) == :in_force(2)
  expect state.correct(during(:flow, 0, 60, :times(2))) == :in_force(3)
  expect state.correct(during(:flow, 0, none, :times(2))) == :overlaps(2)
  expect state.uncorrect(2)
  expect state.correct(during(:flow, 0, none, :times(2))) == :overlaps(3)
  expect state.uncorrect(3) and not state.uncorrect(3)
  expect state.correct(during(:flow, 0, none, :times(2))) == :in_force(4)
}

test "the notebook begins with the first reading that counts" {
  var state = State {}
  readings = steady(:outdoor, 50, start + 3540, start + 3600) + steady(:flow, 10, end - 120, end)
  for reading in readings { expect state.record(reading) }
  expect state.first_hour() == start

  expect state.correct(during(:outdoor, start, end, each(Adjustment.drop, :add(20))))
    == :in_force(1)
  expect state.first_hour() == end - hour_size
  expect state.correct(during(:flow, start, end - 60, :drop)) == :in_force(2)
  expect state.first_hour() == end - hour_size
  expect state.correct(during(:flow, end - 60, none, :drop)) == :in_force(3)
  expect state.first_hour() is none

  expect state.uncorrect(1)
  expect state.first_hour() == start
}

// README.md's rules for `add`, `times` and `drop`, the slow way. It shares no code with the
// program.
fn as_corrected(sent: Reading, corrections: [Correction]) -> Reading? {
  var value = F64(sent.sample.value)
  for Correction { sensor, span, adjustment } in corrections {
    if sensor != sent.sensor or not (span.from <= sent.sample.at < (span.to else end)) { continue }
    match adjustment {
      :add(offset) => value += F64(offset.units)
      :times(factor) => value = (value * F64(factor.units) / 1000.0).round()
      :drop => return none
    }
  }

  hundredths = try value.to_int(100 * sent.sensor.lowest, 100 * sent.sensor.highest)
  Reading { ..sent, sample: Sample { at: sent.sample.at, value: hundredths } }
}

// These are large enough to change modes, to make a 0 W, and to leave a sensor's range.
fn random_correction(edit rng: random.Rng) -> Correction {
  sensor = Sensor.all[rng.below(Sensor.all.size)]
  choices: List<Adjustment> = if sensor is :flow | :electricity {
    [:drop, :times(0.001), :times(0.333), :times(25)]
  } else {
    [:drop, :add(-20), :add(-3.01), :add(0.5), :add(20)]
  }

  from = start + 60 * rng.below(120)
  to: Int? = if rng.below(4) == 0 { none } else { from + 60 + 60 * rng.below(40) }
  during(sensor, from, to, choices[rng.below(choices.size)])
}

test "whatever order readings and corrections come in, the figures are a fresh notebook's" (
  plan: [(house.Activity, Minutes); 6],
  offset: Offset,
  seed: u64,
) {
  set_time_limit(120s)
  var rng = random.new(seed), state = State {}, sent = List<Reading>()
  var arrivals = house.readings(start + offset, plan.map(part => (part.0, Int(part.1))))
  rng.shuffle(edit arrivals)
  for part in arrivals.chunks(arrivals.size.ceil_div(3)) {
    for reading in part { expect state.record(reading) }
    sent.extend(part)
    if rng.below(4) > 0 { state.settle_all() }
    for _ in 0..rng.below(4) { _ = state.correct(random_correction(edit rng)) }
    if rng.below(2) == 0 { _ = state.uncorrect(rng.below(5)) }

    var fresh = State {}
    for reading in sent.filter_map(
      reading => as_corrected(reading, state.corrections.all().values())
    ) {
      expect fresh.record(reading)
    }

    expect state.summarize(start, end) == fresh.summarize(start, end)
    expect state.first_hour() == fresh.first_hour()
  }

  state.settle_all()
  for number in state.corrections.all().keys() { expect state.uncorrect(number) }
  timeline = house.timeline(sent.sorted_by(reading => reading.sample.at))
  expect state.summarize(start, end) == summary.summarize(timeline, start, end, 200)
}

// ## Weather that never moves

// These are tens of minutes, from before `start` until after `end`.
type Slot = Int where -4 <= it <= 19
type Nudge = Int where -1 <= it <= 1
type Number = Int where 1 <= it <= 3

type WeatherEvent =
  | reading(Slot, is_late: Bool, Nudge)
  | add(Slot, Slot, Nudge)
  | drop(Slot, Slot)
  | uncorrect(Number)
  | settle

fn outdoor_reading(at: Int, value: Int) -> Reading {
  Reading { sensor: :outdoor, sample: Sample { at, value } }
}

fn outdoor_correction(one: Slot, other: Slot, adjustment: Adjustment) -> Correction {
  during(:outdoor, start + 600 * min(one, other), start + 600 * (max(one, other) + 1), adjustment)
}

// The outdoor temperature in each second in which it's known, the slow way.
fn known_weather(sent: [Reading], corrections: [Correction]) -> List<Int> {
  counted = sent.filter_map(reading => as_corrected(reading, corrections)?.sample)
  var known = List<Int>(), latest: Sample? = none
  by_second = Map.of(counted, sample => (sample.at, sample))
  for second in start - hour_size..end {
    latest = by_second.get(second) else latest
    if second >= start and latest is some(sample) and second - sample.at < 1800 {
      known.push(sample.value)
    }
  }

  known
}

const heated_throughout: Summary = house.summarize([(:heating, 180)])

// Three hours stand for the day. They begin with a thermometer that's stuck at 5 °C.
test "whatever comes in whatever order, a day is a heating day only while its weather moves" (
  events: [WeatherEvent; 5],
) {
  set_time_limit(120s)
  var state = State {}, sent = List.filled_by(11, i => outdoor_reading(start + 1200 * i - 900, 500))
  for reading in sent { expect state.record(reading) }
  for event in events {
    match event {
      :reading(slot, is_late, nudge) => {
        reading = outdoor_reading(start + 600 * slot + if is_late { 599 } else { 0 }, 500 + nudge)
        if state.record(reading) { sent.push(reading) }
      }
      :add(one, other, nudge) =>
        _ = state.correct(outdoor_correction(one, other, :add(correcting.Degrees.units(nudge))))
      :drop(one, other) => _ = state.correct(outdoor_correction(one, other, :drop))
      :uncorrect(number) => _ = state.uncorrect(number)
      :settle => state.settle_all()
    }

    known = known_weather(sent, state.corrections.all().values())
    day = summary.Day {
      date: Date.from_day_number(0),
      summary: Summary { ..state.summarize(start, end), tally: heated_throughout.tally },
    }

    expect heating_days.select([day], Date.from_day_number(1)).is_empty()
      == (10 * known.size < 9 * (end - start) or known.min() == known.max())
  }
}
