// The notebook's days, which run from midnight to midnight in the Netherlands.
import time { Date, TimeOfDay }
import tzdata
import zone

const home: zone.Zone = tzdata.load("Europe/Amsterdam") else panic("tzdata has this zone")

// A sensor whose clock hasn't been set says that it's 1970 or 2000, so the notebook starts later.
pub const first_date: Date = Date { year: 2010, month: 1, day: 1 }

// Both days are included.
pub data Period { first: Date, last: Date }

// The seconds from `from` up to `to`, which is left out. With no `to`, it never ends.
pub data Span { from: Int, to: Int? } where to is not some(end) or from < end

pub fn Span.has(self, second: Int) -> Bool {
  @from <= second and (@to is not some(end) or second < end)
}

// Whether it has any of the seconds from `from` up to `to`, of which there's at least one.
pub fn Span.has_any(self, from: Int, to: Int) -> Bool { @has(from) or from <= @from < to }

pub fn Span.has_all(self, from: Int, to: Int) -> Bool {
  @from <= from and (@to is not some(end) or to <= end)
}

// A second is named by its Unix time.
pub fn now() -> Int { Clock.now().seconds() }

pub fn date_of(second: Int) -> Date { home.to_local(Moment.from_seconds(second)).date }

pub fn start_of(date: Date) -> Int { home.start_of_day(date).seconds() }

// Returns the first second of the next day.
pub fn end_of(date: Date) -> Int {
  start_of(date.plus_days(1) else panic("it's the year 10000"))
}

// A time that comes twice means the first. Returns none if the clock skips it.
pub fn second_at(date: Date, time: TimeOfDay) -> Int? {
  match home.to_moment(zone.LocalTime { date, time }) {
    :unique(moment) | :ambiguous(moment, _) => moment.seconds()
    :skipped(_, _) => none
  }
}

pub fn clock_minute(second: Int) -> Text { home.format("%FT%H:%M", Moment.from_seconds(second)) }

pub fn clock_time(second: Int) -> Text { home.format("%F %T", Moment.from_seconds(second)) }

test "a day begins at Dutch midnight" {
  date = Date { year: 2027, month: 1, day: 8 }
  expect start_of(date) == date.start_of_day().seconds() - 3600
  expect date_of(start_of(date)) == date
  expect date_of(start_of(date) - 1) == date.with_day(7)
}
