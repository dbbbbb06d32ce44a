// Finds the thermometers' offsets. While the water circulates with the compressor off, the pipes
// should agree.
import ./alignment { Measurement, Timeline }
import ./modes { Threshold }
import ./summary { Average }

// How many seconds the pipes get to even out.
pub const settling_time = 600

// Each pipe minus the supply, over the same seconds.
pub data Differences { return_pipe: Average = Average {}, radiator_pipe: Average = Average {} }

fn is_circulating(measured: Measurement, threshold: Threshold) -> Bool {
  measured.flow > 0 and modes.classify(measured, threshold) is :standby
}

// Covers the seconds from `from` up to `to`, which is left out.
pub fn compare_pipes(timeline: Timeline, from: Int, to: Int, threshold: Threshold) -> Differences {
  require from <= to

  var found = Differences {}, run = 0
  for second in from - settling_time..to {
    if timeline.measurement(second) is some(measured) and is_circulating(measured, threshold) {
      run += 1
      if run > settling_time {
        found.return_pipe.add(Average {
          seconds: 1,
          sum: measured.return_pipe - measured.supply_pipe,
        })

        found.radiator_pipe.add(Average {
          seconds: 1,
          sum: measured.radiator_pipe - measured.supply_pipe,
        })
      }
    } else {
      run = 0
    }
  }

  found
}
