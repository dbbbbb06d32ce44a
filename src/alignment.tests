test "a sample stands until the next, and no longer than its lifetime" {
  series = Series { samples: [Sample { at: 100, value: 1 }, Sample { at: 110, value: 2 }] }
  expect series.standing_at(each(0, 99, 130), 20) is none
  expect series.standing_at(each(100, 109), 20)?.value == 1
  expect series.standing_at(each(110, 129), 20)?.value == 2
}

test "an outdoor reading stands for 30 minutes, and any other for 2" {
  sensor = each(Sensor.all)
  timeline = Timeline(_ => [Sample { at: 0, value: 7 }])
  seconds = if sensor is :outdoor { 1800 } else { 120 }
  expect timeline.value(sensor, seconds - 1) == 7
  expect timeline.value(sensor, seconds) is none
}

test "a second is measured without the outdoor temperature, but not without any other sensor" {
  missing = each(Sensor.all)
  timeline = Timeline(sensor => if sensor == missing { [] } else { [Sample { at: 5, value: 1 }] })
  expect (timeline.measurement(5) is not none) == (missing is :outdoor)
}

test "sensors that report at different times are joined while all of them stand" {
  timeline = Timeline(sensor => [Sample { at: 10 * Int(sensor), value: Int(sensor) }])
  expect timeline.measurement(each(39, 120)) is none
  expect timeline.measurement(each(40, 119)) == Measurement {
    flow: 0,
    supply_pipe: 1,
    return_pipe: 2,
    radiator_pipe: 3,
    radiator_gap: 2,
    electricity: 4,
  }
}

// The supply's thermometer sees the water go from 30 to 50 °C half a minute before the other's
// turn.
fn gap_at(second: Int, radiator_next: Hundredths) -> Int? {
  timeline = Timeline(sensor => match sensor {
    :supply_pipe => [Sample { at: 0, value: 3000 }, Sample { at: 30, value: 5000 }]
    :radiator_pipe => [Sample { at: 2, value: 3000 }, Sample { at: 62, value: radiator_next }]
    else => [Sample { at: 0, value: 1 }]
  })

  timeline.measurement(second)?.radiator_gap
}

test "a thermometer that's only slower doesn't make a gap, but a pipe that stays cold does" {
  expect gap_at(each(29, 30, 61, 62), 5000) == 0
  expect gap_at(62, 3000) == 2000
  expect gap_at(62, each(4699, 5301)) == 301
}
