// What each figure means, a second at a time. Only claims use this, so it can be slow and plain.
import ./alignment { Timeline }
import ./modes { Mode, Threshold }

// Each number in a Summary.
pub type Figure = seconds(Mode) | heat(Mode) | electricity(Mode) | unknown_seconds

// It's none if the second is unknown.
pub spec fn mode_at(timeline: Timeline, second: Int, threshold: Threshold) -> Mode? {
  measured = timeline.measurement(second) else return none
  modes.classify(measured, threshold)
}

// What one second adds to a figure.
pub spec fn share(figure: Figure, timeline: Timeline, second: Int, threshold: Threshold) -> Int {
  measured = timeline.measurement(second)
  chosen = mode_at(timeline, second, threshold)
  match figure {
    :seconds(mode) if mode == chosen => 1
    :heat(mode) if mode == chosen and measured is some(values) => modes.heat(values)
    :electricity(mode) if mode == chosen and measured is some(values) => modes.electricity(values)
    :unknown_seconds if measured is none => 1
    else => 0
  }
}

// Covers the seconds from `from` up to `to`, which is left out.
pub spec fn total(
  figure: Figure,
  timeline: Timeline,
  from: Int,
  to: Int,
  threshold: Threshold,
) -> Int {
  range_list(from, to).sum(second => share(figure, timeline, second, threshold))
}
