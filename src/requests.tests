import zone

const friday: Date = Date { year: 2027, month: 1, day: 8 }
const now = calendar.start_of(friday) + 12 * 3600

expect parse("note today  curve 50  to 45 ", now) == :note(friday, "curve 50 to 45")
expect parse("forget yesterday", now) == :forget(friday.with_day(7))
expect parse("forget 2027-01-02", now) == :forget(friday.with_day(2))
expect parse("", now) == :help
expect parse("note today", now) fails :arguments
expect parse("note 2027-02-30 x", now) fails :not_a_date
expect parse("note 2027-01-09 x", now) fails :in_the_future
expect parse("note 2009-12-31 x", now) fails :too_early
expect parse("EHLO there", now) fails :unknown
expect parse([0xff], now) fails :unknown
expect parse("report", now) == :report(none)
expect parse("report today", now) == :report(Period { first: friday, last: friday })

expect parse("days today 2027-01-31", now)
  == :days(Period { first: friday, last: friday.with_day(31) })

expect parse("days today yesterday", now) fails :backwards
expect parse("days 2027-01-09", now) fails :in_the_future
expect parse("report today today today", now) fails :arguments
expect parse("threshold 150", now) == :threshold(150)
expect parse("threshold 0", now) fails :not_watts
expect parse("compare", now) == :compare
expect parse("compare today yesterday", now) == :compare_days(friday, friday.with_day(7))
expect parse("compare yesterday {each("yesterday", "2027-01-07")}", now) fails :same_day
expect parse("compare {each("today", "2027-01-01 yesterday today")}", now) fails :arguments
expect parse("compare {each("today 2027-01-09", "9999-12-31 today")}", now) fails :in_the_future
expect parse("compare {each("today 2026-02-30", "2027-01-01T00:00 today")}", now) fails :not_a_date
expect parse("compare 2009-12-31 today", now) fails :too_early

// ## Corrections

// Shows the span in UTC.
fn span(words: Str) -> Text {
  :correct(correction) = parse("correct flow {words} drop", now) else panic("it's a correction")
  "{utc(correction.span.from)} {correction.span.to.map(end => utc(end)) else "onward"}"
}

fn utc(second: Int) -> Text { zone.format("%FT%TZ", Moment.from_seconds(second)) }

expect span("yesterday today") == "2027-01-06T23:00:00Z 2027-01-08T23:00:00Z"
expect span("2027-01-08T12:00 2027-01-08T12:01") == "2027-01-08T11:00:00Z 2027-01-08T11:01:00Z"
expect span("2010-01-01T00:00 9999-12-30") == "2009-12-31T23:00:00Z 9999-12-30T23:00:00Z"
expect span("2010-01-01 {each("onward", "9999-12-31")}") == "2009-12-31T23:00:00Z onward"
expect span("2026-10-25T02:30 2026-10-25T03:00") == "2026-10-25T00:30:00Z 2026-10-25T02:00:00Z"
expect span("2026-10-25 2026-10-25T02:00") == "2026-10-24T22:00:00Z 2026-10-25T00:00:00Z"
expect span("2026-03-29T01:59 2026-03-29T03:00") == "2026-03-29T00:59:00Z 2026-03-29T01:00:00Z"

expect span(each("2026-03-29T02:00 onward", "2026-03-29 2026-03-29T02:59")) fails :skipped_minute
expect span(each("2027-01-08T12:01 onward", "2027-01-09 onward")) fails :late_start
expect span(each("2009-12-31T23:59 onward", "2009-12-31 onward")) fails :too_early
expect span(each("today yesterday", "today 2027-01-08T00:00")) fails :empty_span
expect span("onward onward") fails :not_a_time

test "a minute has one form" {
  word = each("T24:00", "T1:30", "T01:30:00", "T01", "T", "T01:30Z", "t01:30", "T01:60")
  expect span("2026-01-15{word} onward") fails :not_a_time
  expect span("2026-01-01 2026-01-15{word}") fails :not_a_time
}

fn adjustment(sensor: Str, words: Str) -> Adjustment {
  :correct(correction) =
    parse("correct {sensor} today onward {words}", now) else panic("it's a correction")
  correction.adjustment
}

expect adjustment("outdoor", "add -20") == :add(-20)
expect adjustment("outdoor", each("add 20", "add +20.00")) == :add(20)
expect adjustment("flow", each("times 0.001", "times .001")) == :times(0.001)
expect adjustment("flow", "times 1000") == :times(1000)

expect adjustment(
  "outdoor",
  "add {each("20.01", "-20.01", "0.125", "0,5", "nan", "1e99")}",
) fails :not_degrees

expect adjustment(
  "flow",
  "times {each("0", "-1", "0.0015", "1000.001", "inf")}",
) fails :not_a_factor

expect adjustment("flow", each("", "add", "drop 1", "times 1 2", "minus 1")) fails :arguments
expect adjustment("pump", "drop") fails :not_a_sensor

test "add is for the thermometers, times is for the others, and drop is for all" {
  sensor = each(Sensor.all)
  (right, wrong) = if sensor.unit == "°C" { ("add 1", "times 1") } else { ("times 1", "add 1") }
  expect adjustment(sensor.name, right) is not :drop
  expect adjustment(sensor.name, wrong) fails :wrong_sensor
  expect adjustment(sensor.name, "drop") is :drop
}

expect parse(each("correct", "corrections 1", "uncorrect", "uncorrect 1 2"), now) fails :arguments
expect parse("uncorrect {each("one", "-1", "99999999999999999999")}", now) fails :not_a_number

expect parse("calibrate yesterday today", now)
  == :calibrate(Span { from: now - 36 * 3600, to: now + 12 * 3600 })

expect parse("calibrate yesterday {each("2027-01-09T00:01", "onward")}", now) fails :long_span
expect parse("calibrate 2026-10-24 2026-10-25", now) fails :long_span
expect parse("calibrate today", now) fails :arguments
