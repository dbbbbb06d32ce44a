// What each figure means, a second at a time. Only claims use this, so it can be slow and plain.
import ./alignment { Measurement, Timeline }
import ./modes { Mode, Threshold }
import ./restarts
import ./sensors { Hundredths, Sample, Sensor }

// Each number in a Summary.
pub type Figure =
  | seconds(Mode)
  | heat(Mode)
  | electricity(Mode)
  | unknown_seconds
  | starts
  | needless_restarts
  | outdoor_seconds
  | outdoor_sum
  | radiator_seconds
  | radiator_sum

// A proof's numbers have no limit, and the code's do.
spec fn fits(second: Int) -> Bool { Int.min_value() <= second <= Int.max_value() }

pub spec fn measured_at(timeline: Timeline, second: Int) -> Measurement? {
  opaque
  if fits(second) { timeline.measurement(second) } else { none }
}

pub spec fn outdoor_at(timeline: Timeline, second: Int) -> Hundredths? {
  opaque
  if fits(second) { timeline.value(:outdoor, second) } else { none }
}

// It's none if the second is unknown.
pub spec fn mode_at(timeline: Timeline, second: Int, threshold: Threshold) -> Mode? {
  measured = measured_at(timeline, second) else return none
  modes.classify(measured, threshold)
}

// The start that's counted in this second.
pub spec fn start_at(timeline: Timeline, second: Int, threshold: Threshold) -> restarts.Start? {
  opaque
  restarts.judge(
    range_list(second - restarts.history, second).map(at => mode_at(timeline, at, threshold))
  )
}

// What one second adds to a figure.
pub spec fn share(figure: Figure, timeline: Timeline, second: Int, threshold: Threshold) -> Int {
  measured = measured_at(timeline, second)
  chosen = mode_at(timeline, second, threshold)
  match figure {
    :seconds(mode) if mode == chosen => 1
    :heat(mode) if mode == chosen and measured is some(values) => modes.heat(values)
    :electricity(mode) if mode == chosen and measured is some(values) => modes.electricity(values)
    :unknown_seconds if measured is none => 1
    :starts if start_at(timeline, second, threshold) is not none => 1
    :needless_restarts if start_at(timeline, second, threshold) == :needless => 1
    :outdoor_seconds if outdoor_at(timeline, second) is not none => 1
    :outdoor_sum if outdoor_at(timeline, second) is some(outdoor) => outdoor
    :radiator_seconds if chosen == :heating => 1
    :radiator_sum if chosen == :heating and measured is some(values) => values.radiator_pipe
    else => 0
  }
}

pub spec fn total(
  figure: Figure,
  timeline: Timeline,
  from: Int,
  to: Int,
  threshold: Threshold,
) -> Int {
  opaque

  claim if to <= from { result == 0 }

  range_list(from, to).sum(second => share(figure, timeline, second, threshold))
}

pub proof fn one_more_second(timeline: Timeline, from: Int, second: Int, threshold: Threshold) {
  require from <= second
  claim every figure: Figure {
    total(figure, timeline, from, second + 1, threshold)
      == total(figure, timeline, from, second, threshold)
        + share(figure, timeline, second, threshold)
  }
}

// Whether the outdoor temperature has this value in every second in which it's known.
pub spec fn outdoor_stays_at(value: Hundredths, timeline: Timeline, from: Int, to: Int) -> Bool {
  every second in from..to {
    outdoor_at(timeline, second) is none or outdoor_at(timeline, second) == value
  }
}

// The heat that defrosting took back, as an amount that's never negative.
pub spec fn taken_back(timeline: Timeline, from: Int, to: Int, threshold: Threshold) -> Int {
  range_list(from, to).sum(second => share(:heat(:defrost), timeline, second, threshold).abs())
}

pub proof fn defrosts_subtract(timeline: Timeline, from: Int, to: Int, threshold: Threshold) {
  claim total(:heat(:defrost), timeline, from, to, threshold)
    == -taken_back(timeline, from, to, threshold)
  claim taken_back(timeline, from, to, threshold)
    >= total(:seconds(:defrost), timeline, from, to, threshold)
}

pub proof fn disbelieved_seconds_are_unknown(
  timeline: Timeline,
  meter: Sample,
  second: Int,
  threshold: Threshold,
) {
  require timeline.stands(:electricity, meter, second) and timeline.is_disbelieved(meter)

  // Starts are judged by this too.
  claim mode_at(timeline, second, threshold) is none
  claim share(:unknown_seconds, timeline, second, threshold) == 1
  claim every mode: Mode {
    share(:heat(mode), timeline, second, threshold) == 0
      and share(:electricity(mode), timeline, second, threshold) == 0
  }
}

// No other sample can change these seconds' figures.
pub proof fn only_nearby_samples_matter(
  a: Timeline,
  b: Timeline,
  from: Int,
  to: Int,
  threshold: Threshold,
) {
  require a.agrees(b, from - restarts.history, to)
  decreases to - from
  claim every figure: Figure {
    total(figure, a, from, to, threshold) == total(figure, b, from, to, threshold)
  }

  claim every second in from..to { outdoor_at(a, second) == outdoor_at(b, second) }

  if from < to {
    last = to - 1
    only_nearby_samples_matter(a, b, from, last, threshold)
    same_shares(a, b, last, threshold)
  }
}

proof fn same_shares(a: Timeline, b: Timeline, second: Int, threshold: Threshold) {
  require a.agrees(b, second - restarts.history, second + 1)
  claim every figure: Figure {
    share(figure, a, second, threshold) == share(figure, b, second, threshold)
  }

  claim outdoor_at(a, second) == outdoor_at(b, second)

  prove every at in second - restarts.history..=second {
    measured_at(a, at) == measured_at(b, at) and outdoor_at(a, at) == outdoor_at(b, at)
  } by {
    if fits(at) { alignment.influence_is_enough(a, b, at) }
  }

  recent = range_list(second - restarts.history, second)
  prove recent.map(at => mode_at(a, at, threshold)) == recent.map(at => mode_at(b, at, threshold))
}

// Whether a sample stands in any second that these seconds' figures look at.
pub spec fn touches(sensor: Sensor, sample: Sample, from: Int, to: Int) -> Bool {
  from - restarts.history - sensor.lifetime < sample.at < to
}

pub proof fn silence_is_unknown(timeline: Timeline, from: Int, to: Int, threshold: Threshold) {
  require from <= to
  require every sensor: Sensor {
    every sample: Sample {
      not (timeline.has(sensor, sample) and touches(sensor, sample, from, to))
    }
  }

  decreases to - from
  claim every figure: Figure {
    total(figure, timeline, from, to, threshold)
      == if figure is :unknown_seconds { to - from } else { 0 }
  }

  claim every second in from..to { outdoor_at(timeline, second) is none }

  if from < to {
    last = to - 1
    silence_is_unknown(timeline, from, last, threshold)
    one_more_second(timeline, from, last, threshold)
    prove every at in last - restarts.history..=last { measured_at(timeline, at) is none }
    prove outdoor_at(timeline, last) is none
  }
}
