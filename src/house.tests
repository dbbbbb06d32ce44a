// Makes up a heat pump's readings for the other tests.
import ./alignment { Timeline }
import ./sensors { Reading, Sample, Sensor }
import ./summary { Summary }

// With 10 litres a minute, each degree is 690 W.
pub table Activity | flow: Int | supply: Int | back: Int | radiators: Int | watts: Int {
  heating          | 10        | 45          | 40        | 45             | 1000
  hot_water        | 10        | 55          | 50        | 30             | 1500
  defrosting       | 10        | 30          | 35        | 30             | 500
  coasting         | 10        | 36          | 35        | 36             | 50
  resting          | 0         | 30          | 30        | 30             | 10
  tank_heater      | 0         | 30          | 30        | 30             | 2000
  stuck_meter      | 10        | 45          | 40        | 45             | 0
}

// Every sensor reports once a minute. Each part of the plan lasts a number of minutes.
pub fn readings(start: Int, plan: [(Activity, Int)], outdoor: Int = 5) -> List<Reading> {
  var all = List<Reading>(), at = start
  for (activity, minutes) in plan {
    for _ in 0..minutes {
      for sensor in Sensor.all {
        value = match sensor {
          :flow => activity.flow
          :supply_pipe => activity.supply
          :return_pipe => activity.back
          :radiator_pipe => activity.radiators
          :electricity => activity.watts
          :outdoor => outdoor
        }

        all.push(Reading { sensor, sample: Sample { at, value: value * 100 } })
      }

      at += 60
    }
  }

  all
}

// Makes each hour a degree colder outdoors for its first half, and a degree warmer for its second.
pub fn with_moving_weather(take all: List<Reading>) -> List<Reading> {
  for edit reading in all {
    if reading.sensor is :outdoor {
      reading.sample.value += if reading.sample.at % 3600 < 1800 { -100 } else { 100 }
    }
  }

  all
}

pub fn timeline(all: [Reading]) -> Timeline {
  Timeline(sensor => all.filter(reading => reading.sensor == sensor).map(reading => reading.sample))
}

// Covers just the plan's minutes.
pub fn summarize(plan: [(Activity, Int)]) -> Summary {
  summary.summarize(timeline(readings(0, plan)), 0, 60 * plan.sum(part => part.1), 200)
}
