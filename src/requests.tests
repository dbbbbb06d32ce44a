const friday: Date = Date { year: 2027, month: 1, day: 8 }

expect parse("note today  curve 50  to 45 ", friday) == :note(friday, "curve 50 to 45")
expect parse("forget yesterday", friday) == :forget(friday.with_day(7))
expect parse("forget 2027-01-02", friday) == :forget(friday.with_day(2))
expect parse("", friday) == :help
expect parse("note today", friday) fails :arguments
expect parse("note 2027-02-30 x", friday) fails :not_a_date
expect parse("note 2027-01-09 x", friday) fails :in_the_future
expect parse("note 2009-12-31 x", friday) fails :too_early
expect parse("EHLO there", friday) fails :unknown
expect parse([0xff], friday) fails :unknown
expect parse("report", friday) == :report(none)
expect parse("report today", friday) == :report(Period { first: friday, last: friday })

expect parse("days today 2027-01-31", friday)
  == :days(Period { first: friday, last: friday.with_day(31) })

expect parse("days today yesterday", friday) fails :backwards
expect parse("days 2027-01-09", friday) fails :in_the_future
expect parse("report today today today", friday) fails :arguments
expect parse("threshold 150", friday) == :threshold(150)
expect parse("threshold 0", friday) fails :not_watts
