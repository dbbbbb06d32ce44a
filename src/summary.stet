// Everything that the notebook knows about a stretch of time.
part proofs/summary

import time { Date }
import ./alignment { Timeline }
import ./figures { Figure }
import ./modes { Mode, Threshold }
import ./restarts { Starts, history }
import ./sensors { Hundredths }
import ./tally { Tally }

// A temperature's mean over the seconds in which it was known.
pub data Average { seconds: Int = 0, sum: Int = 0 }

pub fn Average.add(edit self, other: Average) {
  @seconds += other.seconds
  @sum += other.sum
}

// In hundredths of a degree.
pub fn Average.mean(self) -> Int? {
  claim if result is some(mean) { 2 * (mean * @seconds - @sum).abs() <= @seconds }

  if @seconds > 0 { @sum.mul_div(1, @seconds, :half_even) } else { none }
}

// What a temperature did over the seconds in which it was known.
pub type Course = unknown | steady(Hundredths) | moving

// Whether it never had any other value.
pub spec fn Course.stays_at(self, value: Hundredths) -> Bool {
  self is :unknown or self == :steady(value)
}

fn Course.join(self, other: Course) -> Course {
  claim every value: Hundredths {
    result.stays_at(value) == (@stays_at(value) and other.stays_at(value))
  }

  if self is :unknown { return other }
  if other is :unknown or other == self { self } else { :moving }
}

pub data Summary {
  tally: Tally = Tally(),
  starts: Starts = Starts {},
  outdoor: Average = Average {},
  radiators: Average = Average {},  // This is only while the rooms are being heated.
  outdoor_course: Course = :unknown,
}

pub spec fn Summary.figure(self, figure: Figure) -> Int {
  match figure {
    :seconds(mode) => @tally.in_mode(mode).seconds
    :heat(mode) => @tally.in_mode(mode).heat
    :electricity(mode) => @tally.in_mode(mode).electricity
    :unknown_seconds => @tally.unknown_seconds
    :starts => @starts.all
    :needless_restarts => @starts.needless
    :outdoor_seconds => @outdoor.seconds
    :outdoor_sum => @outdoor.sum
    :radiator_seconds => @radiators.seconds
    :radiator_sum => @radiators.sum
  }
}

// Whether every figure is the sum of these seconds' shares, and the weather's course is theirs.
pub spec fn Summary.describes(
  self,
  timeline: Timeline,
  from: Int,
  to: Int,
  threshold: Threshold,
) -> Bool {
  every figure: Figure {
    @figure(figure) == figures.total(figure, timeline, from, to, threshold)
  }
    and every value: Hundredths {
      @outdoor_course.stays_at(value) == figures.outdoor_stays_at(value, timeline, from, to)
    }
}

pub fn Summary.add(edit self, other: Summary) {
  claim every figure: Figure {
    @figure(figure) == (old self).figure(figure) + other.figure(figure)
  }

  claim every value: Hundredths {
    @outdoor_course.stays_at(value)
      == ((old @outdoor_course).stays_at(value) and other.outdoor_course.stays_at(value))
  }

  @tally.add(other.tally)
  @starts.all += other.starts.all
  @starts.needless += other.starts.needless
  @outdoor.add(other.outdoor)
  @radiators.add(other.radiators)
  @outdoor_course = @outdoor_course.join(other.outdoor_course)
}

pub data Day { date: Date, summary: Summary }

pub fn total(summaries: [Summary]) -> Summary {
  var sum = Summary {}
  for summary in summaries { sum.add(summary) }
  sum
}

pub fn summarize(timeline: Timeline, from: Int, to: Int, threshold: Threshold) -> Summary {
  require from <= to
  claim result.tally.counted() == to - from
  claim result.describes(timeline, from, to, threshold)

  // The heat that the defrosts took back is subtracted.
  claim result.tally.rooms().heat
    == result.tally.in_mode(:heating).heat
      + result.tally.in_mode(:standby).heat
      - figures.taken_back(timeline, from, to, threshold)

  proof figures.defrosts_subtract(timeline, from, to, threshold)
  var summary = Summary {
    tally: tally_seconds(timeline, from, to, threshold),
    starts: count_starts(timeline, from, to, threshold),
  }

  for second in from..to {
    invariant summary.outdoor.seconds
      == figures.total(:outdoor_seconds, timeline, from, second, threshold)
    invariant summary.outdoor.sum == figures.total(:outdoor_sum, timeline, from, second, threshold)
    invariant summary.radiators.seconds
      == figures.total(:radiator_seconds, timeline, from, second, threshold)
    invariant summary.radiators.sum
      == figures.total(:radiator_sum, timeline, from, second, threshold)
    invariant every value: Hundredths {
      summary.outdoor_course.stays_at(value)
        == figures.outdoor_stays_at(value, timeline, from, second)
    }

    proof figures.one_more_second(timeline, from, second, threshold)
    prove figures.measured_at(timeline, second) == timeline.measurement(second)
    if timeline.value(:outdoor, second) is some(outdoor) {
      summary.outdoor.add(Average { seconds: 1, sum: outdoor })
      summary.outdoor_course = summary.outdoor_course.join(:steady(outdoor))
    }

    if timeline.measurement(second) is some(measured)
        and modes.classify(measured, threshold) is :heating {
      summary.radiators.add(Average { seconds: 1, sum: measured.radiator_pipe })
    }
  }

  summary
}

fn count_starts(timeline: Timeline, from: Int, to: Int, threshold: Threshold) -> Starts {
  require from <= to
  claim result.all == figures.total(:starts, timeline, from, to, threshold)
  claim result.needless == figures.total(:needless_restarts, timeline, from, to, threshold)

  var seconds = List<Mode?>()
  for second in from - history..to {
    seconds.push(timeline.measurement(second).map(measured => modes.classify(measured, threshold)))
  }

  proof starts_add_up(seconds, timeline, from, to, threshold)
  restarts.count(seconds)
}

spec fn heat_at(timeline: Timeline, second: Int) -> Int {
  if figures.measured_at(timeline, second) is some(measured) { modes.heat(measured) } else { 0 }
}

spec fn electricity_at(timeline: Timeline, second: Int) -> Int {
  if figures.measured_at(timeline, second) is some(measured) {
    modes.electricity(measured)
  } else {
    0
  }
}

spec fn is_measured(timeline: Timeline, second: Int) -> Bool {
  figures.measured_at(timeline, second) is not none
}

fn tally_seconds(timeline: Timeline, from: Int, to: Int, threshold: Threshold) -> Tally {
  require from <= to

  // Every second is counted once, and it's unknown exactly when it wasn't measured.
  claim result.counted() == to - from
  claim result.unknown_seconds == range_list(from, to).count(at => not is_measured(timeline, at))

  // Heat and electricity come from the very same seconds, which are the measured ones.
  claim result.measured().heat == range_list(from, to).sum(at => heat_at(timeline, at))
  claim result.measured().electricity
    == range_list(from, to).sum(at => electricity_at(timeline, at))

  // Each goes to the mode that `classify` chose for its second.
  claim every mode: Mode {
    result.in_mode(mode).seconds == figures.total(:seconds(mode), timeline, from, to, threshold)
      and result.in_mode(mode).heat == figures.total(:heat(mode), timeline, from, to, threshold)
      and result.in_mode(mode).electricity
        == figures.total(:electricity(mode), timeline, from, to, threshold)
  }

  proof modes_add_up(timeline, from, to, threshold)
  var tally = Tally()
  for second in from..to {
    invariant every mode: Mode {
      tally.in_mode(mode).seconds
          == figures.total(:seconds(mode), timeline, from, second, threshold)
        and tally.in_mode(mode).heat
          == figures.total(:heat(mode), timeline, from, second, threshold)
        and tally.in_mode(mode).electricity
          == figures.total(:electricity(mode), timeline, from, second, threshold)
    }

    invariant tally.unknown_seconds
      == figures.total(:unknown_seconds, timeline, from, second, threshold)

    proof figures.one_more_second(timeline, from, second, threshold)
    prove figures.measured_at(timeline, second) == timeline.measurement(second)
    match timeline.measurement(second) {
      some(measured) => tally.add_second(modes.classify(measured, threshold), measured)
      none => tally.add_unknown_seconds(1)
    }
  }

  tally
}
