// Other modules' tests use this too.
pub fn during(sensor: Sensor, from: Int, to: Int?, adjustment: Adjustment) -> Correction {
  Correction { sensor, span: Span { from, to }, adjustment }
}

fn adjusted(sensor: Sensor, value: Hundredths, adjustment: Adjustment) -> Hundredths? {
  corrected([during(sensor, 0, none, adjustment)], sensor, Sample { at: 0, value })?.value
}

test "a product is rounded to hundredths, and an exact half goes up" {
  expect adjusted(:flow, 1235, :times(0.9)) == 1112
  expect adjusted(:flow, 1225, :times(0.9)) == 1103
  expect adjusted(:electricity, 499, :times(0.001)) == 0
  expect adjusted(:electricity, 500, :times(0.001)) == 1
}

test "a corrected value counts only within its sensor's range" {
  expect adjusted(:electricity, 3000, :times(1000)) == 3_000_000
  expect adjusted(:electricity, each(3001, 3_000_000), :times(1000)) is none
  expect adjusted(:flow, 19_980, :times(1.001)) == 20_000
  expect adjusted(:flow, 19_981, :times(1.001)) is none
  expect adjusted(:return_pipe, 7950, :add(0.5)) == 8000
  expect adjusted(:return_pipe, 7951, :add(0.5)) is none
  expect adjusted(:outdoor, -3000, :add(-20)) == -5000
  expect adjusted(:outdoor, -3001, :add(-20)) is none
}

test "a correction has its own sensor's seconds, without its end, and a drop wins" {
  var corrections: List<Correction> = [
    during(:flow, 10, 20, :times(2)),
    during(:flow, 12, 14, :drop),
  ]
  if each(true, false) { corrections.reverse() }
  values = [9, 10, 11, 12, 13, 14, 19, 20].map(
    at => corrected(corrections, :flow, Sample { at, value: 7 })?.value
  )
  expect values == [7, 14, 14, none, none, 14, 14, 7]

  other = Sample { at: 12, value: 7 }
  expect corrected(corrections, :electricity, other) == other
}

test "two corrections clash if they share a second of one sensor, and neither is a drop" {
  first = during(:flow, 10, 20, :times(2))
  for (other, clashes) in [
    (during(:flow, 0, 10, :times(3)), false),
    (during(:flow, 0, 11, :times(3)), true),
    (during(:flow, 0, none, :times(3)), true),
    (during(:flow, 12, 14, :times(2)), true),
    (during(:flow, 19, none, :times(3)), true),
    (during(:flow, 20, none, :times(3)), false),
    (during(:flow, 10, 20, :drop), false),
    (during(:electricity, 10, 20, :times(3)), false),
  ] {
    expect first.clashes_with(other) == clashes and other.clashes_with(first) == clashes
  }
}
