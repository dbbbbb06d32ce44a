// Parses a line from the owner.
import time { Date }
import ./calendar

pub type Request = help | status | note(date: Date, text: Text) | forget(date: Date) | notes

pub table BadRequest | message: Str {
  unknown            | "that isn't a command, so try help"
  arguments          | "those aren't this command's arguments, so try help"
  not_a_date         | "write a date as 2027-01-31, today or yesterday"
  too_early          | "the notebook starts in 2010"
  in_the_future      | "that day hasn't come yet"
}

pub const help: Str = """
  status              each sensor's latest reading
  note DATE TEXT      write down what you changed in the settings that day
  forget DATE         remove that day's note
  notes               list the notes
  A date is 2027-01-31, today or yesterday.
  """

pub fn parse(line: [u8], today: Date) -> Request fails BadRequest {
  text = line.utf8() else fail :unknown
  words = text.words().list()
  match words[..] {
    [] | ["help"] => :help
    ["status"] => :status
    ["note", date, _, ..] => :note(parse_past_date(date, today), words[2..].join(" "))
    ["forget", date] => :forget(parse_date(date, today))
    ["notes"] => :notes
    ["help" | "status" | "note" | "forget" | "notes", ..] => fail :arguments
    else => fail :unknown
  }
}

fn parse_date(word: Str, today: Date) -> Date fails BadRequest {
  named: Date? = match word {
    "today" => today
    "yesterday" => today.plus_days(-1)
    else => Date.parse(word)
  }

  date = named else fail :not_a_date
  if date < calendar.first_date { fail :too_early }
  date
}

fn parse_past_date(word: Str, today: Date) -> Date fails BadRequest {
  date = parse_date(word, today)
  if date > today { fail :in_the_future }
  date
}
