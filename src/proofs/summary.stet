// Lemmas that tie a summary's counts to the figures' definitions.
part of summary

proof fn starts_add_up(
  seconds: [Mode?],
  timeline: Timeline,
  from: Int,
  to: Int,
  threshold: Threshold,
) {
  require 0 <= to - from <= seconds.size - history
  require every i in 0..seconds.size {
    seconds[i] == figures.mode_at(timeline, from - history + i, threshold)
  }

  decreases to - from
  claim figures.total(:starts, timeline, from, to, threshold)
    == range_list(history, history + to - from)
      .count(at => restarts.judge(seconds[at - history..at]) is not none)
  claim figures.total(:needless_restarts, timeline, from, to, threshold)
    == range_list(history, history + to - from)
      .count(at => restarts.judge(seconds[at - history..at]) == :needless)

  if from < to {
    last = to - 1
    starts_add_up(seconds, timeline, from, last, threshold)
    figures.one_more_second(timeline, from, last, threshold)
    prove seconds[last - from..last - from + history]
      == range_list(last - history, last).map(at => figures.mode_at(timeline, at, threshold))
  }
}

proof fn modes_add_up(timeline: Timeline, from: Int, to: Int, threshold: Threshold) {
  require from <= to
  decreases to - from
  claim figures.total(:unknown_seconds, timeline, from, to, threshold)
    == range_list(from, to).count(at => not is_measured(timeline, at))
  claim in_all_modes(mode => figures.total(:seconds(mode), timeline, from, to, threshold))
    == to - from - figures.total(:unknown_seconds, timeline, from, to, threshold)
  claim in_all_modes(mode => figures.total(:heat(mode), timeline, from, to, threshold))
    == range_list(from, to).sum(at => heat_at(timeline, at))
  claim in_all_modes(mode => figures.total(:electricity(mode), timeline, from, to, threshold))
    == range_list(from, to).sum(at => electricity_at(timeline, at))

  if from < to {
    modes_add_up(timeline, from, to - 1, threshold)
    figures.one_more_second(timeline, from, to - 1, threshold)
  }
}

spec fn in_all_modes(amount: fn(Mode) -> Int) -> Int {
  amount(:heating) + amount(:hot_water) + amount(:defrost) + amount(:standby)
}
