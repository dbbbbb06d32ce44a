import random
import system { FakeDisk }
import server/rules
import server/saved_state_disk
import ./house

const start = 1_800_000_000
const end = start + 3 * hour_size

fn State.settle_all(edit self) {
  for hour in @hours_to_settle(end) { @settle(hour) }
}

type Minutes = Int where 1 <= it <= 15
type Offset = Int where 0 <= it < hour_size

test "late, repeated and shuffled readings give the same figures" (
  plan: [(house.Activity, Minutes); 5],
  offset: Offset,
  seed: u64,
) {
  readings = house.readings(start + offset, plan.map(part => (part.0, Int(part.1))))
  var arrivals = readings + readings, rng = random.new(seed), state = State {}
  rng.shuffle(edit arrivals)
  for reading in arrivals {
    expect state.record(reading)
    if rng.below(200) == 0 { state.settle_all() }
  }

  timeline = house.timeline(readings)
  expect state.summarize(start, end) == summary.summarize(timeline, start, end, 200)

  state.settle_all()
  expect state.hours_to_settle(end).is_empty()
  expect state.summarize(start + offset, end - offset)
    == summary.summarize(timeline, start + offset, end - offset, 200)
}

test "a late reading makes a restart needless in the next hour, which was already settled" {
  readings = house.readings(start + 40 * 60, [(:heating, 5), (:resting, 14), (:heating, 10)])
  var state = State {}
  for reading in readings {
    if reading.sample.at >= start + 45 * 60 { expect state.record(reading) }
  }

  state.settle_all()
  expect state.summarize(start + hour_size, end).starts == restarts.Starts { all: 1, needless: 0 }
  for reading in readings { expect state.record(reading) }
  expect state.summarize(start + hour_size, end).starts == restarts.Starts { all: 1, needless: 1 }
}

test "a new threshold applies to hours that were already settled" {
  var state = State {}
  for reading in house.readings(start, [(:heating, 60)]) { expect state.record(reading) }
  state.settle_all()
  expect state.summarize(start, start + hour_size).tally.in_mode(:heating).seconds == 3600
  state.set_threshold(1001)
  expect state.summarize(start, start + hour_size).tally.in_mode(:standby).seconds == 3600
}

test "a change that alters or removes a saved reading is refused"
    with Fs, Disk, FileInfo, FileControl = FakeDisk.new() {
  removes = each(true, false)
  with saved_state.Store = saved_state_disk.open_in(database, "data") {
    sample = Sample { at: start, value: 1000 }
    expect database.change(rules.no_caller(), (state, _) => state.record(Reading {
      sensor: :flow,
      sample,
    }))

    expect database.change(rules.no_caller(), (state, tx) => {
      tx.skip_proof()
      if removes {
        state.readings.remove(("flow", start))
      } else {
        state.readings.put(("flow", start), 1)
      }
    }) fails _

    expect store.read_state(database.state(), state => state.latest(:flow)) == sample
  }
}

// ## The far edge of a reading's reach

// A sensor that reports the same value once a minute.
fn steady(sensor: Sensor, value: Int, from: Int, to: Int) -> List<Reading> {
  var readings = List<Reading>()
  for at in from..to by 60 {
    readings.push(Reading { sensor, sample: Sample { at, value: value * 100 } })
  }

  readings
}

// Everything here is at its limit. The late reading is the last that stood beside the other pipe's,
// and that one is the last to stand in the first second of a run. That second makes the run mostly
// room heating, the rest is the longest that's too short, and the start is counted on the hour.
test "a late pipe reading can make a restart needless that's counted 25 minutes later" {
  (pipe, other) = each((Sensor.supply_pipe, Sensor.radiator_pipe), (:radiator_pipe, :supply_pipe))
  hour = start + hour_size
  restart = hour - 180
  stop = restart - 899
  run = stop - 180
  late = Reading { sensor: pipe, sample: Sample { at: run - 238, value: 3000 } }
  on_time = steady(:flow, 10, run, hour)
    + steady(:return_pipe, 25, run, hour)
    + steady(pipe, 50, run, hour)
    + steady(other, 30, run - 119, run - 118)
    + steady(other, 30, run + 1, run + 90)
    + steady(other, 50, run + 90, hour)
    + steady(:electricity, 1000, run, stop)
    + steady(:electricity, 10, stop, restart)
    + steady(:electricity, 1000, restart, hour)

  var state = State {}
  for reading in on_time { expect state.record(reading) }
  state.settle_all()
  expect state.summarize(hour, end).starts == restarts.Starts { all: 1, needless: 0 }

  expect state.record(late)
  whole = summary.summarize(house.timeline([late] + on_time), start, end, 200)
  expect whole.starts == restarts.Starts { all: 1, needless: 1 }
  expect state.summarize(start, end) == whole
}

test "a late outdoor reading reaches an hour in which it stands for one second" {
  hour = start + hour_size
  var state = State {}
  for reading in steady(:flow, 10, hour, hour + 1) { expect state.record(reading) }
  state.settle_all()
  expect state.record(Reading { sensor: :outdoor, sample: Sample { at: hour - 1799, value: -250 } })
  expect state.summarize(hour, end).outdoor == summary.Average { seconds: 1, sum: -250 }
}

test "a late reading decides whether a zero is believed in an hour that was already settled" {
  hour = start + hour_size
  zero = hour - 119
  late = each(Sensor.flow, :supply_pipe, :return_pipe, :electricity)
  water = house.readings(zero - 119, [(:heating, 1)]) + house.readings(hour, [(:heating, 1)])
  var readings = water.filter(reading => reading.sensor is not :electricity)
  if late is :electricity {
    readings += steady(:electricity, 1000, zero - 180, zero - 179)
  }

  readings += steady(:electricity, 0, zero, zero + 1)

  var state = State {}
  for reading in readings {
    if reading.sensor != late or reading.sample.at >= zero { expect state.record(reading) }
  }

  state.settle_all()
  before = state.summarize(hour, end).tally.measured().seconds
  for reading in readings { expect state.record(reading) }
  after = state.summarize(hour, end).tally.measured().seconds
  expect (before, after) == if late is :electricity { (0, 1) } else { (1, 0) }
}

// ## An earlier release's data

type StateV2 { readings: Readings = store.Table(), hours: store.Table<Int, HourV2> = store.Table() }

StateV2 is store.Tables

StateV2 is saved_state.Stored {
  fn rules(_before: StateV2, _after: StateV2, edit _tx: saved_state.Tx) {}
}

const database_v2 = saved_state.Database<StateV2>.new()

test "a stuck meter isn't believed in what an earlier release saved and settled"
    with Fs, Disk, FileInfo, FileControl = FakeDisk.new() {
  (stuck, stop) = (start + hour_size, start + 2 * hour_size)
  readings = steady(:flow, 12, start, stop)
    + steady(:supply_pipe, 40, start, stop)
    + steady(:return_pipe, 35, start, stop)
    + steady(:radiator_pipe, 40, start, stop)
    + steady(:electricity, 1380, start, stuck)
    + steady(:electricity, 0, stuck, stop)

  with saved_state.Store = saved_state_disk.open_in(database_v2, "data") {
    database_v2.change(rules.no_caller(), (state, _) => {
      for Reading { sensor, sample } in readings {
        state.readings.put((sensor.name, sample.at), sample.value)
      }

      for hour in start..end by hour_size { state.hours.put(hour, HourV2 { summary: Summary {} }) }
    })
  }

  with saved_state.Store = saved_state_disk.open_in(database, "data") {
    measured =
      store.read_state(database.state(), state => state.summarize(start, end)).tally.measured()
    expect measured.seconds == 3780 and measured.efficiency() == 3.15
  }
}
