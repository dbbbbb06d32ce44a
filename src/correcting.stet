// What the owner's corrections make of the values that a sensor sent.
import ./calendar { Span }
import ./sensors { Hundredths, Sample, Sensor }

pub type Degrees = Decimal(2)
pub type Offset = Degrees where -20 <= it <= 20

pub type Ratio = Decimal(3)
pub type Factor = Ratio where 0.001 <= it <= 1000

pub type Adjustment = add(Offset) | times(Factor) | drop

pub table suits(adjustment: Adjustment, sensor: Sensor) -> Bool {
  :add(_)   | :supply_pipe or :return_pipe or :radiator_pipe or :outdoor => true
  :times(_) | :flow or :electricity => true
  :drop     | _                     => true
  _         | _                     => false
}

pub data Correction { sensor: Sensor, span: Span, adjustment: Adjustment }

pub fn Correction.covers(self, sensor: Sensor, second: Int) -> Bool {
  claim result == @applies_to(sensor, second)

  @sensor == sensor and @span.has(second)
}

// A drop may overlap anything, since it wins.
pub fn Correction.clashes_with(self, other: Correction) -> Bool {
  claim result == @overlaps(other)

  @adjustment is not :drop
    and other.adjustment is not :drop
    and @sensor == other.sensor
    and @span.has_any(other.span)
}

// Returns none if the reading counts as never sent.
fn Correction.apply(self, sent: Hundredths) -> Hundredths? {
  claim every value: Hundredths { (result == value) == @gives(sent, value) }

  value = match @adjustment {
    :add(offset) => sent + offset.units
    :times(factor) => (sent * factor.units + 500).floor_div(1000)
    :drop => return none
  }

  if @sensor.lowest * 100 <= value <= @sensor.highest * 100 { value } else { none }
}

// Returns none if the reading counts as never sent.
pub fn corrected(corrections: [Correction], sensor: Sensor, sent: Sample) -> Sample? {
  claim if result is some(sample) { sample.at == sent.at }
  claim if every a in corrections {
    every b in corrections { a == b or not a.overlaps(b) }
  } {
    every value: Hundredths {
      (result?.value == value)
        == ((value == sent.value or any one in corrections { one.applies_to(sensor, sent.at) })
          and every one in corrections {
            if one.applies_to(sensor, sent.at) { one.gives(sent.value, value) }
          })
    }
  }

  var value = sent.value
  for correction in corrections {
    if correction.covers(sensor, sent.at) { value = try correction.apply(sent.value) }
  }

  Sample { at: sent.at, value }
}

// ## Terms for the claims

pub spec fn Correction.applies_to(self, sensor: Sensor, second: Int) -> Bool {
  sensor == @sensor and second >= @span.from and not (@span.to is some(end) and second >= end)
}

// Whether they share a second of one sensor, and neither is a drop.
pub spec fn Correction.overlaps(self, other: Correction) -> Bool {
  later_start = max(@span.from, other.span.from)
  @adjustment != :drop
    and other.adjustment != :drop
    and @applies_to(@sensor, later_start)
    and other.applies_to(@sensor, later_start)
}

// This is README.md's rule for what a reading becomes. Nothing comes of a drop.
pub spec fn Correction.gives(self, sent: Int, value: Int) -> Bool {
  100 * @sensor.lowest <= value <= 100 * @sensor.highest and match @adjustment {
    :add(offset) => value - sent == offset.units
    :times(factor) => -500 < 1000 * value - sent * factor.units <= 500
    :drop => false
  }
}
