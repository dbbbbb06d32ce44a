// Parses a line from the owner.
import time { Date, TimeOfDay }
import ./calendar { Period, Span }
import ./correcting { Adjustment, Correction, Degrees, Factor, Offset, Ratio }
import ./modes { Threshold }
import ./sensors { Sensor }

const max_calibration_seconds = 48 * 3600

pub type Request =
  | help
  | status
  | report(Period?)
  | days(Period?)
  | demand(Period?)
  | compare
  | compare_days(Date, Date)
  | threshold(Threshold)
  | note(date: Date, text: Text)
  | forget(date: Date)
  | notes
  | correct(Correction)
  | corrections
  | uncorrect(number: Int)
  | calibrate(Span)

pub table BadRequest | message: Str {
  unknown            | "that isn't a command, so try help"
  arguments          | "those aren't this command's arguments, so try help"
  not_a_date         | "write a date as 2027-01-31, today or yesterday"
  backwards          | "the last day is before the first"
  same_day           | "pick two different days"
  not_watts          | "the threshold is a whole number of watts, from 1 to 30000"
  too_early          | "the notebook starts in 2010"
  in_the_future      | "that day hasn't come yet"
  not_a_sensor       | "that isn't a sensor, so try status"
  not_a_time         | "write a time as 2027-01-31T01:30, or a date as 2027-01-31, today or yesterday"
  skipped_minute     | "the clock skips that minute"
  late_start         | "FROM hasn't come yet"
  empty_span         | "the span is empty, since it doesn't end after it begins"
  not_degrees        | "add takes degrees from -20 to 20, with two decimals at most"
  not_a_factor       | "times takes a factor from 0.001 to 1000, with three decimals at most"
  wrong_sensor       | "add is for the thermometers, and times is for flow and electricity"
  not_a_number       | "write a correction's number as corrections lists it"
  long_span          | "calibrate takes 48 hours at most"
}

pub const help: Str = """
  status              each sensor's latest reading
  report [FROM [TO]]  efficiency and restarts: ever, on one day, or from one day to another
  days [FROM [TO]]    the same, with a line for each day
  demand [FROM TO]    how much heat the house needs, against the outdoor temperature
  note DATE TEXT      write down what you changed in the settings that day
  forget DATE         remove that day's note
  notes               list the notes
  compare             before and after each noted change, in similar weather
  compare DATE DATE   two days that you pick, in similar weather
  threshold WATTS     set the electricity use from which the compressor counts as running
  correct SENSOR FROM TO add DEGREES
                      mend a thermometer's readings
  correct SENSOR FROM TO times FACTOR
                      mend the readings of flow or electricity
  correct SENSOR FROM TO drop
                      count a sensor's readings as never sent
  corrections         list the corrections
  uncorrect NUMBER    remove a correction
  calibrate FROM TO   how far the pipes disagree while the water circulates in standby
  A date is 2027-01-31, today or yesterday.
  correct and calibrate also take minutes, as in 2027-01-31T01:30. A correction's TO may be onward.
  """

pub fn parse(line: [u8], now: Int) -> Request fails BadRequest {
  today = calendar.date_of(now)
  text = line.utf8() else fail :unknown
  words = text.words().list()
  match words[..] {
    [] | ["help"] => :help
    ["status"] => :status
    ["report", ..] => :report(parse_period(words[1..], today))
    ["days", ..] => :days(parse_period(words[1..], today))
    ["demand", ..] => :demand(parse_period(words[1..], today))
    ["compare"] => :compare
    ["compare", one, other] => parse_compare(one, other, today)
    ["threshold", watts] => :threshold(parse_threshold(watts) else fail :not_watts)
    ["note", date, _, ..] => :note(parse_past_date(date, today), words[2..].join(" "))
    ["forget", date] => :forget(parse_date(date, today))
    ["notes"] => :notes
    ["correct", ..] => :correct(parse_correction(words[1..], now))
    ["corrections"] => :corrections
    ["uncorrect", number] => :uncorrect(number.parse_digits(10) else fail :not_a_number)
    ["calibrate", from, to] => parse_calibrate(from, to, now)
    ["help" | "status" | "compare" | "threshold" | "note" | "forget" | "notes", ..] =>
      fail :arguments
    ["corrections" | "uncorrect" | "calibrate", ..] => fail :arguments
    else => fail :unknown
  }
}

fn parse_threshold(word: Str) -> Threshold? { Threshold.of(try word.parse_digits(10)) }

// A period may end in the future, as a season does.
fn parse_period(words: [Str], today: Date) -> Period? fails BadRequest {
  if words.size > 2 { fail :arguments }
  first = parse_past_date(try words.first(), today)
  last = if words.get(1) is some(word) { parse_date(word, today) } else { first }
  if last < first { fail :backwards }
  Period { first, last }
}

fn parse_compare(first: Str, second: Str, today: Date) -> Request fails BadRequest {
  one = parse_past_date(first, today)
  other = parse_past_date(second, today)
  if one == other { fail :same_day }
  :compare_days(one, other)
}

fn parse_date(word: Str, today: Date) -> Date fails BadRequest {
  named: Date? = match word {
    "today" => today
    "yesterday" => today.plus_days(-1)
    else => Date.parse(word)
  }

  date = named else fail :not_a_date
  if date < calendar.first_date { fail :too_early }
  date
}

fn parse_past_date(word: Str, today: Date) -> Date fails BadRequest {
  date = parse_date(word, today)
  if date > today { fail :in_the_future }
  date
}

// ## Corrections

fn parse_correction(words: [Str], now: Int) -> Correction fails BadRequest {
  [name, from, to, ..] = words else fail :arguments
  adjustment: Adjustment = match words[3..] {
    ["add", degrees] => :add(parse_offset(degrees) else fail :not_degrees)
    ["times", factor] => :times(parse_factor(factor) else fail :not_a_factor)
    ["drop"] => :drop
    else => fail :arguments
  }

  sensor = Sensor.from_name(name) else fail :not_a_sensor
  if not correcting.suits(adjustment, sensor) { fail :wrong_sensor }
  Correction { sensor, span: parse_span(from, to, now), adjustment }
}

fn parse_offset(word: Str) -> Offset? { Offset.of(try Degrees.read(word)) }

fn parse_factor(word: Str) -> Factor? { Factor.of(try Ratio.read(word)) }

fn parse_calibrate(first: Str, last: Str, now: Int) -> Request fails BadRequest {
  span = parse_span(first, last, now)
  if span.is_longer_than(max_calibration_seconds) { fail :long_span }
  :calibrate(span)
}

fn parse_span(first: Str, last: Str, now: Int) -> Span fails BadRequest {
  today = calendar.date_of(now)
  from = match parse_time(first, today) {
    :day(date) => calendar.start_of(date)
    :minute(second) => second
  }

  if from > now { fail :late_start }
  if last == "onward" { return Span { from, to: none } }

  // No day follows 9999-12-31, so that's the same as onward.
  to: Int? = match parse_time(last, today) {
    :day(date) => date.plus_days(1).map(next => calendar.start_of(next))
    :minute(second) => second
  }

  if to is some(end) and end <= from { fail :empty_span }
  Span { from, to }
}

type Time = day(Date) | minute(first_second: Int)

fn parse_time(word: Str, today: Date) -> Time fails BadRequest {
  (day, clock) = word.cut('T')
  minute = clock else return :day(parse_date(word, today) catch :not_a_date { fail :not_a_time })
  date = Date.parse(day) else fail :not_a_time
  time = TimeOfDay.parse(minute) else fail :not_a_time
  if minute.size != "01:30".size { fail :not_a_time }
  if date < calendar.first_date { fail :too_early }
  :minute(calendar.second_at(date, time) else fail :skipped_minute)
}
