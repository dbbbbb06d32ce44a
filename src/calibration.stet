// Finds the thermometers' offsets. While the water circulates with the compressor off, the pipes
// should agree.

import ./alignment { Measurement, Timeline }
import ./figures
import ./modes { Threshold }
import ./summary { Average }

// How many seconds the pipes get to even out.
pub const settling_time = 600

// Each pipe minus the supply, over the same seconds.
pub data Differences { return_pipe: Average = Average {}, radiator_pipe: Average = Average {} }

fn is_circulating(measured: Measurement, threshold: Threshold) -> Bool {
  measured.flow > 0 and modes.classify(measured, threshold) is :standby
}

pub fn calibrate(timeline: Timeline, from: Int, to: Int, threshold: Threshold) -> Differences {
  require from <= to
  claim result.describes(timeline, from, to, threshold)

  var found = Differences {}, run = 0
  for second in from - settling_time..to {
    // `run` is how many seconds in a row have circulated, and `found` has those that counted.
    invariant found.describes(timeline, from, max(from, second), threshold)
    invariant 0 <= run <= second - (from - settling_time)
    invariant every at in second - run..second { circulates(timeline, at, threshold) }
    invariant run == second - (from - settling_time)
      or not circulates(timeline, second - run - 1, threshold)

    prove figures.measured_at(timeline, second) == timeline.measurement(second)
    prove if second >= from {
      counted_at(timeline, second, threshold)
        == if run >= settling_time and circulates(timeline, second, threshold) {
          timeline.measurement(second)
        } else {
          none
        }
    }

    if timeline.measurement(second) is some(measured) and is_circulating(measured, threshold) {
      run += 1
      if run > settling_time {
        found.return_pipe.add(Average {
          seconds: 1,
          sum: measured.return_pipe - measured.supply_pipe,
        })

        found.radiator_pipe.add(Average {
          seconds: 1,
          sum: measured.radiator_pipe - measured.supply_pipe,
        })
      }
    } else {
      run = 0
    }
  }

  found
}

// ## Terms for the claims

spec fn circulates(timeline: Timeline, second: Int, threshold: Threshold) -> Bool {
  figures.measured_at(timeline, second) is some(measured)
    and measured.flow > 0
    and figures.mode_at(timeline, second, threshold) == :standby
}

// It's none if the second doesn't count. The 600 seconds are README.md's.
spec fn counted_at(timeline: Timeline, second: Int, threshold: Threshold) -> Measurement? {
  opaque
  if every at in second - 600..=second { circulates(timeline, at, threshold) } {
    figures.measured_at(timeline, second)
  } else {
    none
  }
}

pub spec fn Differences.describes(
  self,
  timeline: Timeline,
  from: Int,
  to: Int,
  threshold: Threshold,
) -> Bool {
  seconds = range_list(from, to)
  @return_pipe.seconds == @radiator_pipe.seconds
    and @return_pipe.seconds == seconds.count(at => counted_at(timeline, at, threshold) is not none)
    and @return_pipe.sum
      == seconds.sum(at => if counted_at(timeline, at, threshold) is some(pipes) {
        pipes.return_pipe - pipes.supply_pipe
      } else {
        0
      })
    and @radiator_pipe.sum
      == seconds.sum(at => if counted_at(timeline, at, threshold) is some(pipes) {
        pipes.radiator_pipe - pipes.supply_pipe
      } else {
        0
      })
}

pub proof fn only_nearby_samples_matter(
  found: Differences,
  a: Timeline,
  b: Timeline,
  from: Int,
  to: Int,
  threshold: Threshold,
) {
  require a.agrees(b, from - settling_time, to)
  claim found.describes(a, from, to, threshold) == found.describes(b, from, to, threshold)

  prove every at in from - settling_time..to {
    figures.measured_at(a, at) == figures.measured_at(b, at)
  } by {
    if Int.min_value() <= at <= Int.max_value() { alignment.influence_is_enough(a, b, at) }
  }

  prove every at in from..to { counted_at(a, at, threshold) == counted_at(b, at, threshold) }
}
