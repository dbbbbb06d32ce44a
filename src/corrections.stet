// What the owner's corrections make of the values that a sensor sent.
import ./calendar { Span }
import ./sensors { Hundredths, Sample, Sensor }

pub type Degrees = Decimal(2)
pub type Offset = Degrees where -20 <= it <= 20

pub type Ratio = Decimal(3)
pub type Factor = Ratio where 0.001 <= it <= 1000

pub type Adjustment = add(Offset) | times(Factor) | drop

pub table suits(adjustment: Adjustment, sensor: Sensor) -> Bool {
  :add(_)   | :supply_pipe or :return_pipe or :radiator_pipe or :outdoor => true
  :times(_) | :flow or :electricity => true
  :drop     | _                     => true
  _         | _                     => false
}

pub data Correction { sensor: Sensor, span: Span, adjustment: Adjustment }

pub fn Correction.covers(self, sensor: Sensor, second: Int) -> Bool {
  @sensor == sensor and @span.has(second)
}

// A drop may overlap anything, since it wins.
pub fn Correction.clashes_with(self, other: Correction) -> Bool {
  @adjustment is not :drop
    and other.adjustment is not :drop
    and (@covers(other.sensor, other.span.from) or other.covers(@sensor, @span.from))
}

// Returns none if the reading counts as never sent.
fn Correction.apply(self, sent: Hundredths) -> Hundredths? {
  value = match @adjustment {
    :add(offset) => sent + offset.units
    :times(factor) => (sent * factor.units + 500).floor_div(1000)
    :drop => return none
  }

  if @sensor.lowest * 100 <= value <= @sensor.highest * 100 { value } else { none }
}

// Returns none if the reading counts as never sent.
pub fn corrected(in_force: [Correction], sensor: Sensor, sent: Sample) -> Sample? {
  var value = sent.value
  for correction in in_force {
    if correction.covers(sensor, sent.at) { value = try correction.apply(sent.value) }
  }

  Sample { at: sent.at, value }
}
