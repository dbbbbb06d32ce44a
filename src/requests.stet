// Parses a line from the owner.
import time { Date }
import ./calendar { Period }
import ./modes { Threshold }

pub type Request =
  | help
  | status
  | report(Period?)
  | days(Period?)
  | demand(Period?)
  | compare
  | threshold(Threshold)
  | note(date: Date, text: Text)
  | forget(date: Date)
  | notes

pub table BadRequest | message: Str {
  unknown            | "that isn't a command, so try help"
  arguments          | "those aren't this command's arguments, so try help"
  not_a_date         | "write a date as 2027-01-31, today or yesterday"
  backwards          | "the last day is before the first"
  not_watts          | "the threshold is a whole number of watts, from 1 to 30000"
  too_early          | "the notebook starts in 2010"
  in_the_future      | "that day hasn't come yet"
}

pub const help: Str = """
  status              each sensor's latest reading
  report [FROM [TO]]  efficiency and restarts: ever, on one day, or from one day to another
  days [FROM [TO]]    the same, with a line for each day
  demand [FROM TO]    how much heat the house needs, against the outdoor temperature
  note DATE TEXT      write down what you changed in the settings that day
  forget DATE         remove that day's note
  notes               list the notes
  compare             before and after each noted change, in similar weather
  threshold WATTS     set the electricity use from which the compressor counts as running
  A date is 2027-01-31, today or yesterday.
  """

pub fn parse(line: [u8], today: Date) -> Request fails BadRequest {
  text = line.utf8() else fail :unknown
  words = text.words().list()
  match words[..] {
    [] | ["help"] => :help
    ["status"] => :status
    ["report", ..] => :report(parse_period(words[1..], today))
    ["days", ..] => :days(parse_period(words[1..], today))
    ["demand", ..] => :demand(parse_period(words[1..], today))
    ["compare"] => :compare
    ["threshold", watts] => :threshold(parse_threshold(watts) else fail :not_watts)
    ["note", date, _, ..] => :note(parse_past_date(date, today), words[2..].join(" "))
    ["forget", date] => :forget(parse_date(date, today))
    ["notes"] => :notes
    ["help" | "status" | "compare" | "threshold" | "note" | "forget" | "notes", ..] =>
      fail :arguments
    else => fail :unknown
  }
}

fn parse_threshold(word: Str) -> Threshold? { Threshold.of(try word.parse_digits(10)) }

// A period may end in the future, as a season does.
fn parse_period(words: [Str], today: Date) -> Period? fails BadRequest {
  if words.size > 2 { fail :arguments }
  first = parse_past_date(try words.first(), today)
  last = if words.get(1) is some(word) { parse_date(word, today) } else { first }
  if last < first { fail :backwards }
  Period { first, last }
}

fn parse_date(word: Str, today: Date) -> Date fails BadRequest {
  named: Date? = match word {
    "today" => today
    "yesterday" => today.plus_days(-1)
    else => Date.parse(word)
  }

  date = named else fail :not_a_date
  if date < calendar.first_date { fail :too_early }
  date
}

fn parse_past_date(word: Str, today: Date) -> Date fails BadRequest {
  date = parse_date(word, today)
  if date > today { fail :in_the_future }
  date
}
