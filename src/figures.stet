// What each figure means, a second at a time. Only claims use this, so it can be slow and plain.
import ./alignment { Timeline }
import ./modes { Mode, Threshold }

// Each number in a Summary.
pub type Figure = seconds(Mode) | heat(Mode) | electricity(Mode) | unknown_seconds

// It's none if the second is unknown.
pub spec fn mode_at(timeline: Timeline, second: Int, threshold: Threshold) -> Mode? {
  measured = timeline.measurement(second) else return none
  modes.classify(measured, threshold)
}

// What one second adds to a figure.
pub spec fn share(figure: Figure, timeline: Timeline, second: Int, threshold: Threshold) -> Int {
  measured = timeline.measurement(second)
  chosen = mode_at(timeline, second, threshold)
  match figure {
    :seconds(mode) if mode == chosen => 1
    :heat(mode) if mode == chosen and measured is some(values) => modes.heat(values)
    :electricity(mode) if mode == chosen and measured is some(values) => modes.electricity(values)
    :unknown_seconds if measured is none => 1
    else => 0
  }
}

// Covers the seconds from `from` up to `to`, which is left out.
pub spec fn total(
  figure: Figure,
  timeline: Timeline,
  from: Int,
  to: Int,
  threshold: Threshold,
) -> Int {
  range_list(from, to).sum(second => share(figure, timeline, second, threshold))
}

// The heat that defrosting took back, as an amount that's never negative.
pub spec fn taken_back(timeline: Timeline, from: Int, to: Int, threshold: Threshold) -> Int {
  range_list(from, to).sum(second => share(:heat(:defrost), timeline, second, threshold).abs())
}

pub proof fn defrosts_subtract(timeline: Timeline, from: Int, to: Int, threshold: Threshold) {
  claim total(:heat(:defrost), timeline, from, to, threshold)
    == -taken_back(timeline, from, to, threshold)
  claim taken_back(timeline, from, to, threshold)
    >= total(:seconds(:defrost), timeline, from, to, threshold)
}
