test "a sample stands until the next, and no longer than its lifetime" {
  series = Series { samples: [Sample { at: 100, value: 1 }, Sample { at: 110, value: 2 }] }
  expect series.standing_at(each(0, 99, 130), 20) is none
  expect series.standing_at(each(100, 109), 20)?.value == 1
  expect series.standing_at(each(110, 129), 20)?.value == 2
}

test "an outdoor reading stands for 30 minutes, and any other for 2" {
  sensor = each(Sensor.all)
  timeline = Timeline(_ => [Sample { at: 0, value: 7 }])
  seconds = if sensor is :outdoor { 1800 } else { 120 }
  expect timeline.value(sensor, seconds - 1) == 7
  expect timeline.value(sensor, seconds) is none
}

test "a second is measured without the outdoor temperature, but not without any other sensor" {
  missing = each(Sensor.all)
  timeline = Timeline(sensor => if sensor == missing { [] } else { [Sample { at: 5, value: 1 }] })
  expect (timeline.measurement(5) is not none) == (missing is :outdoor)
}

test "sensors that report at different times are joined while all of them stand" {
  timeline = Timeline(sensor => [Sample { at: 10 * Int(sensor), value: Int(sensor) }])
  expect timeline.measurement(each(39, 120)) is none
  expect timeline.measurement(each(40, 119)) == Measurement {
    flow: 0,
    supply_pipe: 1,
    return_pipe: 2,
    radiator_pipe: 3,
    radiator_gap: 2,
    electricity: 4,
  }
}

// The supply's thermometer sees the water go from 30 to 50 °C half a minute before the other's
// turn.
fn gap_at(second: Int, radiator_next: Hundredths) -> Int? {
  timeline = Timeline(sensor => match sensor {
    :supply_pipe => [Sample { at: 0, value: 3000 }, Sample { at: 30, value: 5000 }]
    :radiator_pipe => [Sample { at: 2, value: 3000 }, Sample { at: 62, value: radiator_next }]
    else => [Sample { at: 0, value: 1 }]
  })

  timeline.measurement(second)?.radiator_gap
}

test "a thermometer that's only slower doesn't make a gap, but a pipe that stays cold does" {
  expect gap_at(each(29, 30, 61, 62), 5000) == 0
  expect gap_at(62, 3000) == 2000
  expect gap_at(62, each(4699, 5301)) == 301
}

// ## A meter that says 0 W

// The meter says 0 W at second 1000, after any readings in `earlier`. The water is warmed by 5 °C.
fn with_zero(flow: [Sample], earlier: [Sample]) -> Timeline {
  Timeline(sensor => match sensor {
    :flow => copy flow
    :electricity => earlier + [Sample { at: 1000, value: 0 }]
    :return_pipe => [Sample { at: 1000, value: 3500 }]
    else => [Sample { at: 1000, value: 4000 }]
  })
}

test "any reading above 0 W has a zero believed for up to 180 seconds after it" {
  age = each(1, 180, 181)
  value = each(0, 1)
  timeline = with_zero([Sample { at: 1000, value: 1200 }], [Sample { at: 1000 - age, value }])
  expect (timeline.measurement(each(1000, 1119)) is not none) == (age <= 180 and value > 0)
}

test "a zero is judged by the heat in its own second, for as long as it stands" {
  starting = with_zero([Sample { at: 1000, value: 0 }, Sample { at: 1001, value: 1200 }], [])
  stopping = with_zero([Sample { at: 1000, value: 1200 }, Sample { at: 1001, value: 0 }], [])
  second = each(1000, 1001, 1119)
  expect starting.measurement(second) is not none
  expect stopping.measurement(second) is none
}

test "a zero is believed if its own second's heat isn't known" {
  late = each(Sensor.flow, :supply_pipe, :return_pipe, :radiator_pipe)
  timeline = Timeline(sensor => {
    value = match sensor {
      :electricity => 0
      :return_pipe => 3500
      else => 4000
    }

    [Sample { at: if sensor == late { 1001 } else { 1000 }, value }]
  })

  expect (timeline.measurement(1001) is not none) == (late is not :radiator_pipe)
}
