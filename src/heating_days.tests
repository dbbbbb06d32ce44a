import ./alignment { Measurement }
import ./correcting { Adjustment, during }
import ./house
import ./modes
import ./sensors { Sensor }

const friday: Date = Date { year: 2027, month: 1, day: 8 }
const saturday: Date = friday.with_day(9)

fn day_of(readings: [sensors.Reading]) -> Day {
  timeline = house.timeline(house.with_moving_weather(copy readings))
  Day { date: friday, summary: summary.summarize(timeline, 0, 86_400, 200) }
}

test "demand leaves out hot water and subtracts defrosts, once the day is over" {
  day = day_of(
    house.readings(0, [(:heating, 780), (:defrosting, 60), (:hot_water, 600)], outdoor: -2)
  )
  expect select([day], friday).is_empty()
  expect select([day], saturday).map(each => (each.outdoor, each.demand_watts()))
    == [(-200, 1725.0)]
}

test "a day counts if a tenth at most is missing, and the gap doesn't lower its demand" {
  silent = each(Sensor.electricity, :outdoor)
  gap = each(8640, 8700)
  readings = house.readings(0, [(:heating, 1440)])
    .filter(reading => reading.sensor != silent or reading.sample.at >= gap)
  demands = select([day_of(readings)], saturday).map(day => day.demand_watts())
  if gap == 8640 { expect demands == [3450.0] } else { expect demands.is_empty() }
}

test "a day counts if the rooms were heated for an hour" {
  minutes = each(0, 59, 60)
  day = day_of(house.readings(0, [(:heating, minutes), (:hot_water, 60), (:resting, 1380)]))
  expect select([day], saturday).is_empty() == (minutes < 60)
}

test "a day counts only if its outdoor temperature moves within it, be it for one second" {
  (at, counts) = each((-1, false), (1, true), (86_399, true), (86_400, false))
  odd = sensors.Reading { sensor: :outdoor, sample: sensors.Sample { at: 86_400 + at, value: 501 } }
  readings = (house.readings(86_400, [(:heating, 1440)]) + [odd]).sorted_by(one => one.sample.at)
  whole = summary.summarize(house.timeline(readings), 86_400, 2 * 86_400, 200)
  expect select([Day { date: friday, summary: whole }], saturday).is_empty() != counts
}

test "heat that moves in standby counts toward the demand" {
  summary = house.summarize([(:heating, 5), (:coasting, 5)])
  expect HeatingDay { date: friday, outdoor: 500, summary }.demand_watts() == (3450.0 + 690.0) / 2.0
}

test "a summer day on which only the tank's own heater ran isn't a heating day" {
  day = day_of(house.readings(0, [(:tank_heater, 90), (:resting, 1350)], outdoor: 21))
  expect select([day], saturday).is_empty()
}

test "the hot water's heat doesn't make that day a heating day" {
  plan = [(house.Activity.hot_water, 120), (:tank_heater, 90), (:resting, 1230)]
  expect select([day_of(house.readings(0, plan, outdoor: 21))], saturday).is_empty()
}

// The heat pump draws `watts` for some hours, and the supply reads `rise` hundredths over the
// return.
fn day_with(hours: Int, watts: Int, flow: Int, rise: Int) -> Day {
  running = Measurement {
    flow: flow * 100,
    supply_pipe: 3000 + rise,
    return_pipe: 3000,
    radiator_pipe: 3000 + rise,
    radiator_gap: 0,
    electricity: watts * 100,
  }

  resting = Measurement { ..running, flow: 0, electricity: 1000 }
  var whole = Summary {
    outdoor: summary.Average { seconds: 86_400, sum: 0 },
    outdoor_course: :moving,
  }

  for second in 0..86_400 {
    measured = if second < hours * 3600 { running } else { resting }
    whole.tally.add_second(modes.classify(measured, 200), measured)
  }

  Day { date: friday, summary: whole }
}

type Hours = Int where 1 <= it <= 24
type Watts = Int where 1500 <= it <= 6000
type Flow = Int where 0 <= it <= 20
type Offset = Int where -49 <= it <= 49
type Percent = Int where 80 <= it <= 700

test "no day is a heating day if its only heat is the thermometers' offset" (
  hours: Hours,
  watts: Watts,
  flow: Flow,
  offset: Offset,
) {
  expect select([day_with(hours, watts, flow, offset)], saturday).is_empty()
}

// Leaving out the poor days would flatter the setting that caused them.
test "a day on which the rooms were warmed counts, even if a backup heater did it all" (
  hours: Hours,
  watts: Watts,
  efficiency: Percent,
) {
  rise = watts * efficiency / (20 * 69)
  expect select([day_with(hours, watts, 20, rise)], saturday).size == 1
}

// ## Corrections that cover only part of the days

fn midnight(day: Int) -> Int { calendar.start_of(friday.with_day(day)) }

fn is_partial(from: Int, to: Int?, adjustment: Adjustment = :add(1)) -> Bool {
  days = [2, 6, 3, 8].map(day => HeatingDay {
    date: friday.with_day(day),
    outdoor: 0,
    summary: Summary {},
  })

  partial_corrections(days, [(9, during(:outdoor, from, to, adjustment))]) == [9]
}

test "a correction is partial if it has some of the paired days' seconds, but not all" {
  expect not is_partial(midnight(2), each<Int?>(midnight(9), none))
  expect is_partial(midnight(2) + 1, none)
  expect is_partial(midnight(2), midnight(9) - 1)

  expect not is_partial(midnight(1), midnight(2))
  expect is_partial(midnight(1), midnight(2) + 1)
  expect not is_partial(midnight(9), none)
  expect is_partial(midnight(9) - 1, none)

  // The days between those that are paired don't count.
  expect not is_partial(midnight(4), midnight(6))
  expect not is_partial(midnight(7), midnight(8))
  expect is_partial(midnight(6) + 60, midnight(6) + 120)
}

expect not is_partial(midnight(6), none, :drop)
