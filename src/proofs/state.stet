// Lemmas on the ways in which a summary comes to be fresh.
part of state

proof fn any_mirror_will_do(
  whole: Summary,
  timeline: Timeline,
  readings: Readings,
  from: Int,
  to: Int,
  threshold: Threshold,
) {
  require mirrors(timeline, readings, from, to) and whole.describes(timeline, from, to, threshold)
  require whole.tally.counted() == to - from
  claim is_fresh(whole, readings, from, to, threshold)

  prove every other: Timeline {
    if mirrors(other, readings, from, to) { whole.describes(other, from, to, threshold) }
  } by {
    if mirrors(other, readings, from, to) {
      figures.only_nearby_samples_matter(timeline, other, from, to, threshold)
    }
  }
}

proof fn silence_is_fresh(
  silent: Summary,
  readings: Readings,
  from: Int,
  to: Int,
  threshold: Threshold,
) {
  require from <= to and silent.tally.counted() == to - from
  require every figure: figures.Figure {
    silent.figure(figure) == if figure is :unknown_seconds { to - from } else { 0 }
  }

  claim if is_silent(readings, from, to) { is_fresh(silent, readings, from, to, threshold) }

  if is_silent(readings, from, to) {
    prove every timeline: Timeline {
      if mirrors(timeline, readings, from, to) { silent.describes(timeline, from, to, threshold) }
    } by {
      if mirrors(timeline, readings, from, to) {
        figures.silence_is_unknown(timeline, from, to, threshold)
      }
    }
  }
}

proof fn fresh_parts_join(
  first: Summary,
  second: Summary,
  joined: Summary,
  readings: Readings,
  from: Int,
  cut: Int,
  to: Int,
  threshold: Threshold,
) {
  require from <= cut <= to
    and joined.tally.counted() == first.tally.counted() + second.tally.counted()
  require every figure: figures.Figure {
    joined.figure(figure) == first.figure(figure) + second.figure(figure)
  }

  claim if is_fresh(first, readings, from, cut, threshold)
      and is_fresh(second, readings, cut, to, threshold) {
    is_fresh(joined, readings, from, to, threshold)
  }
}
