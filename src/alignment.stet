// Lines up sensors that report at different rates, so that each second has one value from each.
import ./sensors { Hundredths, Sample, Sensor }

// One sensor's samples, oldest first.
pub data Series { samples: List<Sample> }
  where every i in 1..samples.size { samples[i - 1].at < samples[i].at }

// A sample stands until the next one or until its lifetime is over. A gap is never bridged.
fn Series.value_at(self, second: Int, lifetime: Int) -> Hundredths? {
  claim (result is not none)
    == any sample in @samples { sample.at <= second < sample.at + lifetime }
  claim if result is some(value) {
    any sample in @samples {
      sample.value == value
        and sample.at <= second < sample.at + lifetime
        and every other in @samples { not (sample.at < other.at <= second) }
    }
  }

  taken = @samples.partition_point(sample => sample.at <= second)
  latest = try @samples[..taken].last()
  if second - latest.at < lifetime { latest.value } else { none }
}

pub type Timeline { series: List<Series> } where series.size == Sensor.all.size

pub fn Timeline.new<E>(samples_of: fn(Sensor) -> List<Sample> fails E) -> Timeline fails E {
  Timeline { series: Sensor.all.map(sensor => Series { samples: samples_of(sensor) }) }
}

pub fn Timeline.value(self, sensor: Sensor, second: Int) -> Hundredths? {
  @series[Int(sensor)].value_at(second, sensor.lifetime)
}

// All that's needed to know one second's heat, electricity and mode.
pub data Measurement {
  flow: Hundredths,
  supply_pipe: Hundredths,
  return_pipe: Hundredths,
  radiator_pipe: Hundredths,
  electricity: Hundredths,
}

// The radiators' pipe is needed even in standby. Otherwise its failure would hide only the useful
// seconds, and the efficiency would seem to fall.
pub fn Timeline.measurement(self, second: Int) -> Measurement? {
  claim (result is not none)
    == (@value(:flow, second) is not none
      and @value(:supply_pipe, second) is not none
      and @value(:return_pipe, second) is not none
      and @value(:radiator_pipe, second) is not none
      and @value(:electricity, second) is not none)

  Measurement {
    flow: try @value(:flow, second),
    supply_pipe: try @value(:supply_pipe, second),
    return_pipe: try @value(:return_pipe, second),
    radiator_pipe: try @value(:radiator_pipe, second),
    electricity: try @value(:electricity, second),
  }
}
