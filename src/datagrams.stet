// Parses the readings in a datagram, and words its reply.
import ./calendar
import ./sensors { Hundredths, Reading, Sample, Second, Sensor }

// How far a sensor's clock may run ahead of the server's, in seconds.
const max_clock_lead = 60
const first_second = calendar.start_of(calendar.first_date)

pub type Problem = malformed | unknown_sensor | out_of_range | too_early | in_the_future | conflict

pub data Line { number: Int, reading: Reading }

pub data Refusal { line_number: Int, problem: Problem }

pub data Batch { accepted: List<Line> = [], refusals: List<Refusal> = [] }

// One broken thermometer mustn't silence the others on its board, so a bad line is refused alone.
pub fn parse(lines: [u8], now: Int) -> Batch {
  var batch = Batch {}
  for index, line in lines.utf8_lossy().lines() {
    if line.is_blank() { continue }
    reading = parse_reading(line, now) catch problem {
      batch.refusals.push(Refusal { line_number: index + 1, problem })
      continue
    }

    batch.accepted.push(Line { number: index + 1, reading })
  }

  batch
}

fn parse_reading(line: Str, now: Int) -> Reading fails Problem {
  (name, number, time) = match line.words().list()[..] {
    [name, number] => (name, number, now)
    [name, number, time] => (name, number, time.parse_digits(10) else fail :malformed)
    else => fail :malformed
  }

  sensor = Sensor.from_name(name) else fail :unknown_sensor
  if time < first_second { fail :too_early }
  if time > now + max_clock_lead { fail :in_the_future }
  Reading { sensor, sample: Sample { at: time, value: parse_value(sensor, number) } }
}

fn parse_value(sensor: Sensor, word: Str) -> Hundredths fails Problem {
  number = word.to_float() else fail :malformed
  (number * 100.0).round().to_int(sensor.lowest * 100, sensor.highest * 100) else fail :out_of_range
}

// The reply to send once the readings are saved.
pub fn Batch.confirmation(self) -> Text {
  saved = "ok {@accepted.size}"
  first = @refusals.min_by(refusal => refusal.line_number) else return saved
  "{saved} refused {@refusals.size} line {first.line_number} {first.problem.name}"
}
