// Words the figures for the owner to read.
import unicode
import ./calendar
import ./sensors { Sample, Sensor }

fn from_hundredths(value: Int, places: Int) -> Text { fixed(F64(value) / 100.0, places) }

fn fixed(number: F64, places: Int) -> Text { number.round_to(places).to_fixed(places) }

pub fn status(latest: [(Sensor, Sample?)], now: Int) -> Text {
  rows = latest.map(((sensor, sample)) => status_row(sensor, sample, now))
  unicode.format_table(rows, [:left, :right]).trim_end()
}

fn status_row(sensor: Sensor, latest: Sample?, now: Int) -> List<Text> {
  sample = latest else return [sensor.name, "-", sensor.unit, "never heard from"]
  [
    sensor.name,
    from_hundredths(sample.value, 2),
    sensor.unit,
    calendar.clock_time(sample.at),
    if now - sample.at < sensor.lifetime { "ok" } else { "silent" },
  ]
}
