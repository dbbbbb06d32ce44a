import ./house
import ./sensors { Sample }
import ./tally { Totals }

fn totals(minutes: Int, heat_watts: Int, electric_watts: Int) -> Totals {
  seconds = minutes * 60
  Totals {
    seconds,
    heat: seconds * heat_watts * 1000,
    electricity: seconds * electric_watts * 1000,
  }
}

test "each mode gets its own seconds, and the defrost's heat is subtracted" {
  readings = house.readings(0, [(:heating, 30), (:defrosting, 5), (:hot_water, 15), (:resting, 10)])
  Summary { tally, outdoor, radiators, .. } = summarize(house.timeline(readings), 0, 3600, 200)
  expect tally.in_mode(:heating) == totals(30, 3450, 1000)
  expect tally.in_mode(:defrost) == totals(5, -3450, 500)
  expect tally.in_mode(:hot_water) == totals(15, 3450, 1500)
  expect tally.in_mode(:standby) == totals(10, 0, 10)
  expect tally.rooms().efficiency() == 25.0 * 3450.0 / 32_600.0
  expect tally.measured().efficiency() == 40.0 * 3450.0 / 55_100.0
  expect outdoor.mean() == 500 and radiators.mean() == 4500
}

test "a sensor's silence doesn't change the efficiency" {
  silent = each(sensors.Sensor.flow, :supply_pipe, :return_pipe, :radiator_pipe, :electricity)
  readings = house.readings(0, [(:heating, 60)])
    .filter(reading => reading.sensor != silent or not (600 < reading.sample.at < 1800))
  tally = summarize(house.timeline(readings), 0, 3600, 200).tally
  expect tally.unknown_seconds == 18 * 60
  expect tally.measured() == totals(42, 3450, 1000)
  expect tally.measured().efficiency() == 3.45
}

type Minute = Int where 0 <= it <= 30

test "whenever the meter sticks at 0 W, no more than three minutes of a run look free" (
  from: Minute,
  size: Minute,
) {
  var readings =
    house.readings(0, [(:heating, 10), (:defrosting, 8), (:hot_water, 10), (:heating, 42)])
  for edit reading in readings {
    if reading.sensor is :electricity and from <= reading.sample.at / 60 < from + size {
      reading.sample.value = 0
    }
  }

  Summary { tally, starts, .. } = summarize(house.timeline(readings), 0, 70 * 60, 200)
  free = if from == 0 { 0 } else { min(size, 3) }
  expect tally.in_mode(:standby).seconds == 60 * free
  expect tally.unknown_seconds == 60 * (size - free)

  // Only a gap that's short enough to pass for a rest ends in a start.
  expect starts.all == if 0 < size <= free { 1 } else { 0 }
}

test "a supply that has just warmed is room heating, until the radiators' pipe reports again" {
  timeline = Timeline(sensor => match sensor {
    :supply_pipe => [Sample { at: 0, value: 3000 }, Sample { at: 10, value: 5000 }]
    :radiator_pipe => [Sample { at: 0, value: 3000 }, Sample { at: 40, value: 3000 }]
    :electricity => [Sample { at: 0, value: 100_000 }]
    else => [Sample { at: 0, value: 3000 }]
  })

  tally = summarize(timeline, 0, 60, 200).tally
  expect (tally.in_mode(:heating).seconds, tally.in_mode(:hot_water).seconds) == (40, 20)
}

test "without readings, everything is unknown" {
  summary = summarize(house.timeline([]), 0, 3600, 200)
  expect summary.tally.unknown_seconds == 3600
  expect summary.tally.measured().efficiency() is none and summary.outdoor.mean() is none
}

type Minutes = Int where 1 <= it <= 20
type Cut = Int where 0 <= it <= 3600

test "two periods add up to the whole" (plan: [(house.Activity, Minutes); 6], cut: Cut) {
  timeline = house.timeline(house.readings(0, plan.map(part => (part.0, Int(part.1)))))
  var joined = summarize(timeline, 0, cut, 200)
  joined.add(summarize(timeline, cut, 3600, 200))
  expect joined == summarize(timeline, 0, 3600, 200)
}

test "a restart is counted once, wherever a period ends" {
  timeline = house.timeline(house.readings(0, [(:heating, 10), (:resting, 14), (:heating, 10)]))
  cut = each(600, 1439, 1440, 1441, 1619, 1620, 1621)
  var joined = summarize(timeline, 0, cut, 200)
  joined.add(summarize(timeline, cut, 3600, 200))
  expect joined.starts == Starts { all: 1, needless: 1 }
}
