test "a sample stands until the next, and no longer than its lifetime" {
  series = Series { samples: [Sample { at: 100, value: 1 }, Sample { at: 110, value: 2 }] }
  expect series.value_at(each(0, 99, 130), 20) is none
  expect series.value_at(each(100, 109), 20) == 1
  expect series.value_at(each(110, 129), 20) == 2
}

test "a second is measured without the outdoor temperature, but not without any other sensor" {
  missing = each(Sensor.all)
  timeline = Timeline(sensor => if sensor == missing { [] } else { [Sample { at: 5, value: 1 }] })
  expect (timeline.measurement(5) is not none) == (missing is :outdoor)
}

test "sensors that report at different times are joined while all of them stand" {
  timeline = Timeline(sensor => [Sample { at: 10 * Int(sensor), value: Int(sensor) }])
  expect timeline.measurement(each(39, 120)) is none
  expect timeline.measurement(each(40, 119))
    == Measurement { flow: 0, supply_pipe: 1, return_pipe: 2, radiator_pipe: 3, electricity: 4 }
}
