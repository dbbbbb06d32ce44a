// Lines up sensors that report at different rates, so that each second has one value from each.
import ./sensors { Hundredths, Sample, Sensor }
import ./water

// The water only carries this much heat, in either direction, if the compressor runs or has just
// stopped. The last heat takes up to `run_out` seconds to leave.
const min_running_watts = 1_000
const run_out = 180

// One sensor's samples, oldest first.
pub data Series { samples: List<Sample> }
  where every i in 1..samples.size { samples[i - 1].at < samples[i].at }

// A sample stands until the next one or until its lifetime is over. A gap is never bridged.
fn Series.standing_at(self, second: Int, lifetime: Int) -> Sample? {
  claim (result is not none)
    == any sample in @samples { sample.at <= second < sample.at + lifetime }
  claim if result is some(sample) {
    @samples.has(sample)
      and sample.at <= second < sample.at + lifetime
      and every other in @samples { not (sample.at < other.at <= second) }
  }

  taken = @samples.partition_point(sample => sample.at <= second)
  latest = try @samples[..taken].last()
  if second - latest.at < lifetime { latest } else { none }
}

fn Series.has_positive_sample(self, from: Int, to: Int) -> Bool {
  claim result == any sample in @samples { from <= sample.at < to and sample.value > 0 }

  earlier = @samples[..@samples.partition_point(sample => sample.at < to)]
  earlier[earlier.partition_point(sample => sample.at < from)..].any(sample => sample.value > 0)
}

pub type Timeline { series: List<Series> } where series.size == Sensor.all.size

pub fn Timeline.new<E>(samples_of: fn(Sensor) -> List<Sample> fails E) -> Timeline fails E {
  Timeline { series: Sensor.all.map(sensor => Series { samples: samples_of(sensor) }) }
}

pub spec fn Timeline.has(self, sensor: Sensor, sample: Sample) -> Bool {
  @series[Int(sensor)].samples.has(sample)
}

// Whether this is the sensor's latest sample, and its time isn't up. The times are README.md's.
pub spec fn Timeline.stands(self, sensor: Sensor, sample: Sample, second: Int) -> Bool {
  @has(sensor, sample)
    and 0 <= second - sample.at < 60 * (if sensor is :outdoor { 30 } else { 2 })
    and every other: Sample { not (@has(sensor, other) and sample.at < other.at <= second) }
}

fn Timeline.sample(self, sensor: Sensor, second: Int) -> Sample? {
  claim every sample: Sample { (result == sample) == @stands(sensor, sample, second) }

  @series[Int(sensor)].standing_at(second, sensor.lifetime)
}

pub fn Timeline.value(self, sensor: Sensor, second: Int) -> Hundredths? {
  // Only this sensor's own recent reading gives it a value.
  claim (result is not none) == any sample in @series[Int(sensor)].samples {
    sample.at <= second < sample.at + sensor.lifetime
  }

  claim every sample: Sample {
    if @stands(sensor, sample, second) { result == sample.value }
  }

  @sample(sensor, second)?.value
}

// While the water warms up, two thermometers differ just because one has reported since the other.
// So they're also compared as they stood at the older sample, and the smaller difference counts.
fn Timeline.radiator_gap(self, supply: Sample, radiator: Sample) -> Int {
  gap = (supply.value - radiator.value).abs()
  older = min(supply.at, radiator.at)
  supply_then = @value(:supply_pipe, older) else return gap
  radiator_then = @value(:radiator_pipe, older) else return gap
  min(gap, (supply_then - radiator_then).abs())
}

// An electricity meter that's stuck at 0 W would make the heat look free.
fn Timeline.believes(self, meter: Sample) -> Bool {
  claim result == not @is_disbelieved(meter)

  if meter.value != 0 { return true }
  flow = @value(:flow, meter.at) else return true
  supply = @value(:supply_pipe, meter.at) else return true
  back = @value(:return_pipe, meter.at) else return true
  water.milliwatts(flow, supply, back).abs() < min_running_watts * 1000
    or @series[Int(Sensor.electricity)].has_positive_sample(meter.at - run_out, meter.at)
}

// For how many seconds a sample can affect what's measured. `radiator_gap` and `believes` look back
// from when another sample was taken, and that one may itself be nearly a lifetime old.
pub fn influence(sensor: Sensor) -> Int {
  meter = Sensor.electricity.lifetime
  match sensor {
    :flow | :return_pipe => sensor.lifetime + meter
    :supply_pipe => sensor.lifetime + max(meter, Sensor.radiator_pipe.lifetime)
    :radiator_pipe => sensor.lifetime + Sensor.supply_pipe.lifetime
    :electricity => run_out + meter
    :outdoor => sensor.lifetime
  }
}

// All that's needed to know one second's heat, electricity and mode.
pub data Measurement {
  flow: Hundredths,
  supply_pipe: Hundredths,
  return_pipe: Hundredths,
  radiator_pipe: Hundredths,
  radiator_gap: Int,  // How far the radiators' pipe is from following the supply.
  electricity: Hundredths,
}

spec fn Timeline.pipes_apart(self, second: Int) -> Int? {
  supply = @value(:supply_pipe, second) else return none
  radiator = @value(:radiator_pipe, second) else return none
  max(supply, radiator) - min(supply, radiator)
}

// In either direction, by README.md's 4,140 J for each litre and degree.
spec fn Timeline.carries_a_kilowatt(self, second: Int) -> Bool {
  flow = @value(:flow, second) else return false
  supply = @value(:supply_pipe, second) else return false
  back = @value(:return_pipe, second) else return false
  (flow * (supply - back) * 4_140).abs() >= 1_000 * (100 * 100 * 60)
}

// This is README.md's rule for a reading of the electricity meter.
pub spec fn Timeline.is_disbelieved(self, meter: Sample) -> Bool {
  meter.value == 0 and @carries_a_kilowatt(meter.at) and every other: Sample {
    not (@has(:electricity, other) and other.value > 0 and 1 <= meter.at - other.at <= 180)
  }
}

// The radiators' pipe is needed even in standby. Otherwise its failure would hide only the useful
// seconds, and the efficiency would seem to fall.
pub fn Timeline.measurement(self, second: Int) -> Measurement? {
  claim (result is not none)
    == (@value(:flow, second) is not none
      and @value(:supply_pipe, second) is not none
      and @value(:return_pipe, second) is not none
      and @value(:radiator_pipe, second) is not none
      and @sample(:electricity, second) is some(meter)
      and not @is_disbelieved(meter))

  // Each field is its own sensor's latest value.
  claim if result is some(measured) {
    @value(:flow, second) == measured.flow
      and @value(:supply_pipe, second) == measured.supply_pipe
      and @value(:return_pipe, second) == measured.return_pipe
      and @value(:radiator_pipe, second) == measured.radiator_pipe
      and @value(:electricity, second) == measured.electricity
  }

  // The gap is the pipes' difference now, or at the older of their two samples if that's smaller.
  claim if result is some(measured)
      and @sample(:supply_pipe, second) is some(supply)
      and @sample(:radiator_pipe, second) is some(radiator) {
    @pipes_apart(second) is some(now)
      and measured.radiator_gap == min(now, @pipes_apart(min(supply.at, radiator.at)) else now)
  }

  supply = try @sample(:supply_pipe, second)
  radiator = try @sample(:radiator_pipe, second)
  meter = try @sample(:electricity, second)
  if not @believes(meter) { return none }
  Measurement {
    flow: try @value(:flow, second),
    supply_pipe: supply.value,
    return_pipe: try @value(:return_pipe, second),
    radiator_pipe: radiator.value,
    radiator_gap: @radiator_gap(supply, radiator),
    electricity: meter.value,
  }
}

// Steady heat never counts once the meter has shown nothing but 0 W for five minutes, whatever the
// sensors' rates.
pub proof fn heat_is_never_free_for_long(timeline: Timeline, second: sensors.Second) {
  require every at in second - 120..=second { timeline.carries_a_kilowatt(at) }
  require every sample: Sample {
    if timeline.has(:electricity, sample) and 0 <= second - sample.at < 300 { sample.value == 0 }
  }

  claim timeline.measurement(second) is none
}

// Whether the two have the same samples, of those that can affect the seconds from `from` to `to`.
pub spec fn Timeline.agrees(self, other: Timeline, from: Int, to: Int) -> Bool {
  every sensor: Sensor {
    every sample: Sample {
      if from - influence(sensor) < sample.at < to {
        @has(sensor, sample) == other.has(sensor, sample)
      }
    }
  }
}

pub proof fn influence_is_enough(a: Timeline, b: Timeline, second: Int) {
  require Int.min_value() <= second <= Int.max_value()
  require a.agrees(b, second, second + 1)
  claim a.measurement(second) == b.measurement(second)
  claim a.value(:outdoor, second) == b.value(:outdoor, second)

  prove every sensor: Sensor { a.sample(sensor, second) == b.sample(sensor, second) }

  // This second look back is why the pipes' influence is two lifetimes.
  if a.sample(:supply_pipe, second) is some(supply)
      and a.sample(:radiator_pipe, second) is some(radiator) {
    same_sample(a, b, :supply_pipe, min(supply.at, radiator.at))
    same_sample(a, b, :radiator_pipe, min(supply.at, radiator.at))
  }

  if a.sample(:electricity, second) is some(meter) { same_belief(a, b, meter, second) }
}

proof fn same_belief(a: Timeline, b: Timeline, meter: Sample, second: Int) {
  require a.agrees(b, second, second + 1) and 0 <= second - meter.at < Sensor.electricity.lifetime
  claim a.is_disbelieved(meter) == b.is_disbelieved(meter)

  same_sample(a, b, :flow, meter.at)
  same_sample(a, b, :supply_pipe, meter.at)
  same_sample(a, b, :return_pipe, meter.at)
}

proof fn same_sample(a: Timeline, b: Timeline, sensor: Sensor, second: Int) {
  require Int.min_value() <= second <= Int.max_value()
  require every sample: Sample {
    if 0 <= second - sample.at < sensor.lifetime { a.has(sensor, sample) == b.has(sensor, sample) }
  }

  claim a.sample(sensor, second) == b.sample(sensor, second)
}
