const friday: Date = Date { year: 2027, month: 1, day: 8 }

expect parse("note today  curve 50  to 45 ", friday) == :note(friday, "curve 50 to 45")
expect parse("forget yesterday", friday) == :forget(friday.with_day(7))
expect parse("forget 2027-01-02", friday) == :forget(friday.with_day(2))
expect parse("", friday) == :help
expect parse("note today", friday) fails :arguments
expect parse("note 2027-02-30 x", friday) fails :not_a_date
expect parse("note 2027-01-09 x", friday) fails :in_the_future
expect parse("note 2009-12-31 x", friday) fails :too_early
expect parse("EHLO there", friday) fails :unknown
expect parse([0xff], friday) fails :unknown
