import time { Date }
import ./heating_days { HeatingDay }
import ./house
import ./pages

fn fit_of(days: [(Int, Int)]) -> Fit {
  fit(days.map(((degrees, watts)) => Point { outdoor: degrees * 100, watts: F64(watts) }))
}

fn is_near(a: F64, b: F64) -> Bool { (a - b).abs() < 1e-6 }

type Loss = Int where 20 <= it <= 1000
type Degrees = Int where -20 <= it <= 20

test "a house that follows a line is found again" (
  loss: Loss,
  balance: Degrees,
  more: [Degrees; 6],
) {
  weather = more.map(degrees => Int(degrees)) + [0, 3]
  found = fit_of(weather.map(degrees => (degrees, loss * (balance - degrees))))
  expect is_near(found.watts_per_degree, F64(loss)) and is_near(found.balance, F64(balance))
  expect is_near(found.explained, 1.0)
  expect is_near(found.watts_at(-10.0), F64(loss * (balance + 10)))
}

// By hand: the means are 2 °C and 3,000 W, and the three sums are 10, 10,000,000 and -8,000.
test "scattered days give the least-squares line" {
  found = fit_of([(4, 2000), (0, 5000), (1, 3000), (2, 4000), (3, 1000)])
  expect found == Fit {
    days: 5,
    coldest: 0.0,
    warmest: 4.0,
    watts_per_degree: 800.0,
    balance: 5.75,
    explained: 0.64,
  }
}

expect fit_of([]) fails :too_few_days(0)
expect fit_of([(0, 900), (3, 600), (6, 300), (9, 0)]) fails :too_few_days(4)
expect fit_of([(0, 900), (0, 800), (1, 700), (2, 600), (2, 500)]) fails :same_weather
expect fit_of([(0, 700), (1, 700), (2, 700), (3, 700), (4, 700)]) fails :no_trend
expect fit_of([(0, 100), (1, 200), (2, 300), (3, 400), (4, 500)]) fails :no_trend

// Four days at 0 °C, and a warmer one that needs no heat.
fn fit_with(warmer: Int, watts: F64) -> Fit {
  fit(List.filled(4, Point { outdoor: 0, watts }) + [Point { outdoor: warmer, watts: 0.0 }])
}

test "a fit takes a span of 3 °C, and 1 W for each degree" {
  expect is_near(fit_with(300, 3.03).watts_per_degree, 1.01)
  expect fit_with(300, 2.97) fails :no_trend
  expect fit_with(299, 900.0) fails :same_weather
}

// These are the scattered days above, with 345 W for each 1,000.
fn page_from(coldest: Int) -> Text {
  minutes = [5, 3, 4, 1, 2]
  days = List.filled_by(5, day => HeatingDay {
    date: Date.from_day_number(20_000 + day),
    outdoor: (coldest + day) * 100,
    summary: house.summarize([(:heating, minutes[day]), (:resting, 10 - minutes[day])]),
  })

  pages.for_demand(days, [])
}

test "the owner reads the fit, with a warning if no day was as cold as -10 °C" {
  expect page_from(1) == """
    Fitted to 5 heating days, from 1.0 to 5.0 °C outdoors
    Heat loss: 276 W for each degree colder
    No heating needed above: 6.8 °C
    Needed at -10 °C: 4.6 kW (colder than any day measured)
    The temperature explains 64% of the variation between days.
    """
  expect page_from(-10).contains("Needed at -10 °C: 1.6 kW\n")
}
