// A lemma for the loop that compares the pipes.
part of calibration

proof fn one_more_second(
  before: Differences,
  after: Differences,
  timeline: Timeline,
  from: Int,
  second: Int,
  threshold: Threshold,
) {
  require before.describes(timeline, from, max(from, second), threshold)
  require if second >= from and counted_at(timeline, second, threshold) is some(pipes) {
    after.return_pipe.seconds == before.return_pipe.seconds + 1
      and after.radiator_pipe.seconds == before.radiator_pipe.seconds + 1
      and after.return_pipe.sum == before.return_pipe.sum + pipes.return_pipe - pipes.supply_pipe
      and after.radiator_pipe.sum
        == before.radiator_pipe.sum + pipes.radiator_pipe - pipes.supply_pipe
  } else {
    after == before
  }

  claim after.describes(timeline, from, max(from, second + 1), threshold)
}
