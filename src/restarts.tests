// Each part lasts a number of seconds. Returns all the starts, and the needless ones.
fn starts_in(parts: [(Mode?, Int)]) -> (Int, Int) {
  var seconds = List<Mode?>()
  seconds.grow_by(history, none)
  for (mode, size) in parts { seconds.grow_by(size, mode) }
  seconds.grow_by(window, none)
  starts = count(seconds)
  (starts.all, starts.needless)
}

test "a pause between two spells of heating is needless if it's under 15 minutes" {
  expect starts_in([(:heating, 600), (:standby, each(1, 899)), (:heating, each(1, 600))]) == (1, 1)
  expect starts_in([(:heating, 600), (:standby, each(900, 5000)), (:heating, 600)]) == (1, 0)
}

test "the pauses around a defrost or the tank have a reason" {
  other: Mode = each(:defrost, :hot_water)
  expect starts_in([(:heating, 600), (:standby, 30), (other, 60), (:standby, 30), (:heating, 600)])
    == (2, 0)
}

test "a few odd seconds as the compressor starts or stops don't change the verdict" {
  expect starts_in([
    (:heating, 600),
    (:hot_water, 20),
    (:standby, 300),
    (:defrost, 20),
    (:heating, 600),
  ]) == (1, 1)
  expect starts_in([(:defrost, 240), (:heating, 20), (:standby, 30), (:heating, 600)]) == (1, 0)
}

test "a run is judged by most of the three minutes next to the pause, and a tie isn't most" {
  (before, after) = each((91, 91), (90, 91), (91, 90))
  expect starts_in([
    (:hot_water, 600),
    (:heating, before),
    (:hot_water, 180 - before),
    (:standby, each(1, 899)),
    (:hot_water, 180 - after),
    (:heating, after),
    (:hot_water, 600),
  ]) == (1, if min(before, after) == 91 { 1 } else { 0 })
}

test "a gap in the readings isn't a restart, and doesn't make one needless" {
  expect starts_in([(:heating, 600), (none, 60), (:heating, 600)]) == (0, 0)
  expect starts_in([(:heating, 600), (:standby, 60), (none, 1), (:standby, 60), (:heating, 600)])
    == (1, 0)
}
