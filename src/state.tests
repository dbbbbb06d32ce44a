import random
import ./house

const start = 1_800_000_000
const end = start + 3 * hour_size

fn State.settle_all(edit self) {
  for hour in @hours_to_settle(end) { @settle(hour) }
}

type Minutes = Int where 1 <= it <= 15
type Offset = Int where 0 <= it < hour_size

test "late, repeated and shuffled readings give the same figures" (
  plan: [(house.Activity, Minutes); 5],
  offset: Offset,
  seed: u64,
) {
  readings = house.readings(start + offset, plan.map(part => (part.0, Int(part.1))))
  var arrivals = readings + readings, rng = random.new(seed), state = State {}
  rng.shuffle(edit arrivals)
  for reading in arrivals {
    state.record(reading)
    if rng.below(200) == 0 { state.settle_all() }
  }

  timeline = house.timeline(readings)
  expect state.summarize(start, end) == summary.summarize(timeline, start, end, 200)

  state.settle_all()
  expect state.hours_to_settle(end).is_empty()
  expect state.summarize(start + offset, end - offset)
    == summary.summarize(timeline, start + offset, end - offset, 200)
}

test "a late reading makes a restart needless in the next hour, which was already settled" {
  readings = house.readings(start + 40 * 60, [(:heating, 5), (:resting, 14), (:heating, 10)])
  var state = State {}
  for reading in readings {
    if reading.sample.at >= start + 45 * 60 { state.record(reading) }
  }

  state.settle_all()
  expect state.summarize(start + hour_size, end).starts == restarts.Starts { all: 1, needless: 0 }
  for reading in readings { state.record(reading) }
  expect state.summarize(start + hour_size, end).starts == restarts.Starts { all: 1, needless: 1 }
}

test "a new threshold applies to hours that were already settled" {
  var state = State {}
  for reading in house.readings(start, [(:heating, 60)]) { state.record(reading) }
  state.settle_all()
  expect state.summarize(start, start + hour_size).tally.in_mode(:heating).seconds == 3600
  state.set_threshold(1001)
  expect state.summarize(start, start + hour_size).tally.in_mode(:standby).seconds == 3600
}
