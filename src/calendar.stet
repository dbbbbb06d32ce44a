// The notebook's days, which run from midnight to midnight in the Netherlands.
//
// A stretch of time has one of three shapes, throughout the program:
// - A `Period` is whole days, and has both its first and its last. The owner names one in `report`,
//   `days` and `demand`.
// - A `Span` is seconds, as a value to keep or to set against another. It's never empty, and it may
//   have no end. The owner names one in `correct` and `calibrate`.
// - Bare `from` and `to` are the parameters of code that reads or adds up seconds, and of its
//   claims. They always have an end, and they may be empty, as today is at midnight.
//
// A second is named by its Unix time. `from` is always included and `to` left out, as in
// `from..to`.
import time { Date, TimeOfDay }
import tzdata
import zone

const home: zone.Zone = tzdata.load("Europe/Amsterdam") else panic("tzdata has this zone")

// A sensor whose clock hasn't been set says that it's 1970 or 2000, so the notebook starts later.
pub const first_date: Date = Date { year: 2010, month: 1, day: 1 }

pub data Period { first: Date, last: Date }

pub data Span { from: Int, to: Int? } where to is not some(end) or from < end

pub fn Span.has(self, second: Int) -> Bool {
  @from <= second and (@to is not some(end) or second < end)
}

pub fn Span.has_any(self, other: Span) -> Bool { @has(other.from) or other.has(@from) }

pub fn Span.has_all(self, other: Span) -> Bool {
  @from <= other.from and (@to is not some(end) or (other.to is some(to) and to <= end))
}

pub fn Span.is_longer_than(self, seconds: Int) -> Bool {
  @to is not some(end) or end - @from > seconds
}

// Returns the `to` of the seconds that are past.
pub fn Span.end_by(self, now: Int) -> Int { min(@to else now, now) }

pub fn now() -> Int { Clock.now().seconds() }

pub fn date_of(second: Int) -> Date { home.to_local(Moment.from_seconds(second)).date }

pub fn start_of(date: Date) -> Int { home.start_of_day(date).seconds() }

pub fn span_of(date: Date) -> Span {
  next = date.plus_days(1) else panic("it's the year 10000")
  Span { from: start_of(date), to: start_of(next) }
}

// A time that comes twice means the first. Returns none if the clock skips it.
pub fn second_at(date: Date, time: TimeOfDay) -> Int? {
  match home.to_moment(zone.LocalTime { date, time }) {
    :unique(moment) | :ambiguous(moment, _) => moment.seconds()
    :skipped(_, _) => none
  }
}

pub fn clock_minute(second: Int) -> Text { home.format("%FT%H:%M", Moment.from_seconds(second)) }

pub fn clock_time(second: Int) -> Text { home.format("%F %T", Moment.from_seconds(second)) }
