const noon = 1_800_000_000

fn reading(sensor: Sensor, at: Second, value: Hundredths) -> Reading {
  Reading { sensor, sample: Sample { at, value } }
}

expect parse_reading("flow 14.5", noon) == reading(:flow, noon, 1450)
expect parse_reading("outdoor -3.0625 1799990000", noon) == reading(:outdoor, 1_799_990_000, -306)
expect parse_reading("return_pipe 35.1875", noon) == reading(:return_pipe, noon, 3519)
expect parse_reading("flow 1 1800000060", noon) == reading(:flow, noon + 60, 100)
expect parse_reading("flow 1 1800000061", noon) fails :in_the_future
expect parse_reading("flow 1 1800000000000", noon) fails :in_the_future
expect parse_reading("flow 1 946684800", noon) fails :too_early
expect parse_reading("flow 1 1262300399", noon) fails :too_early
expect parse_reading("flow 1 1262300400", noon) == reading(:flow, 1_262_300_400, 100)
expect parse_reading("gas 1", noon) fails :unknown_sensor

test "a faulty sensor's value is refused" {
  expect parse_reading("supply_pipe {each("85", "-127", "1e308")}", noon) fails :out_of_range
  expect parse_reading(
    "flow {each("", "nan", "inf", "1,5", "1 x", "1 2 3")}",
    noon,
  ) fails :malformed
}

// These are README.md's.
table range_of(sensor: Sensor) -> (Int, Int) {
  :flow        => (0, 200)
  :supply_pipe or :return_pipe or :radiator_pipe => (-30, 80)
  :electricity => (0, 30_000)
  :outdoor     => (-50, 60)
}

test "each sensor's range includes its ends, and nothing beyond them" {
  sensor = each(Sensor.all)
  (lowest, highest) = range_of(sensor)
  for value in [lowest, highest] { expect parse_value(sensor, "{value}") == value * 100 }

  expect parse_value(sensor, "{F64(lowest) - 0.01}") fails :out_of_range
  expect parse_value(sensor, "{highest}.01") fails :out_of_range
}

test "a bad line doesn't spoil the others" {
  batch = parse("flow 1\r\nsupply_pipe -127\n\nwhat\nelectricity 900\n", noon)
  expect batch.accepted.map(line => line.reading)
    == [reading(:flow, noon, 100), reading(:electricity, noon, 90_000)]
  expect batch.confirmation() == "ok 2 refused 2 line 2 out_of_range"
  expect parse("flow 1", noon).confirmation() == "ok 1"
}

test "whatever arrives, each line is either read or refused" (bytes: List<u8>) {
  batch = parse(bytes, noon)
  expect batch.accepted.size + batch.refusals.size
    == bytes.utf8_lossy().lines().count(line => not line.is_blank())
}
