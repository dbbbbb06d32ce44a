import ./alignment { Measurement }
import ./house
import ./pages
import ./scenes/client { after_table }
import ./sensors
import ./state { Note }

fn date(number: Int) -> Date { Date.from_day_number(20_000 + number) }

fn heating_day(number: Int, whole: Summary) -> HeatingDay {
  outdoor = whole.outdoor.mean() else panic("the day's weather is known")
  HeatingDay { date: date(number), outdoor, summary: whole }
}

// The day has just these minutes, at 5 °C outdoors.
fn planned_day(number: Int, plan: [(house.Activity, Int)]) -> HeatingDay {
  heating_day(number, house.summarize(plan))
}

// The day's only measured second gives 3,450 W of heat.
fn day(number: Int, outdoor: Int, watts: Int = 1000) -> HeatingDay {
  var measured = Summary { outdoor: summary.Average { seconds: 1, sum: outdoor } }
  measured.tally.add_second(:heating, Measurement {
    flow: 1000,
    supply_pipe: 4500,
    return_pipe: 4000,
    radiator_pipe: 4500,
    radiator_gap: 0,
    electricity: watts * 100,
  })

  heating_day(number, measured)
}

// Days are given by their outdoor temperatures, and named by their positions.
fn paired(weather: [Int], changes: [Int], index: Size = 0) -> List<(Int, Int)> {
  days = List.filled_by(weather.size, number => day(number, weather[number]))
  pairs_around(days, changes.map(number => date(number)), date(changes[index])).map(pair => {
    (time.days_between(date(0), pair.before.date), time.days_between(date(0), pair.after.date))
  })
}

test "days are paired if they're a degree apart at most" {
  expect paired([-50, 0, each(50, -150)], [1]) == [(0, 2)]
  expect paired([-50, 0, each(51, -151)], [1]).is_empty()
  expect paired([], [1]).is_empty()
}

test "the closest days are paired first, and none twice" {
  expect paired([0, 70, 900, 0, 60, 50, 55], [3]) == [(1, 4), (0, 5)]
  expect paired([0, 0, 0, 0], [1]) == [(0, 2)]
}

test "the paired days are those on both sides of each pair" {
  pairs = [(1, 5), (2, 7)].map(((i, j)) => Pair { before: day(i, 0), after: day(j, 0) })
  expect paired_days(pairs).map(one => one.date) == [date(1), date(5), date(2), date(7)]
}

test "a comparison stops at the changes on either side" {
  expect paired([0, 0, 0, 0, 0, 0, 0], [1, 3, 5], 1) == [(2, 4)]
  expect paired([0, 0, 0, 0, 0, 0, 0], [3, 4], each(0, 1)).is_empty()
}

type Outdoor = Int where -300 <= it <= 300

test "no day is used twice, and no two similar days are left over" (outdoors: [Outdoor; 13]) {
  weather = outdoors.map(outdoor => Int(outdoor))
  used = paired(weather, [6]).flat_map(((before, after)) => [before, after])
  expect Set.of(used).size == used.size
  for before in 0..6 {
    for after in 7..13 {
      expect used.has(before) or used.has(after) or (weather[before] - weather[after]).abs() > 100
    }
  }
}

// Each day before the change took 1,000 W.
fn verdict_for(watts_after: [Int]) -> Verdict {
  Comparison(watts_after.map(watts => Pair { before: day(0, 0), after: day(2, 0, watts) }))
    .verdict()
}

expect verdict_for([]) == :too_few_pairs
expect verdict_for([800, 800, 800, 800]) == :too_few_pairs
expect verdict_for([960, 960, 960, 960, 960]) == :better
expect verdict_for([1040, 1040, 1040, 1040, 1040]) == :worse
expect verdict_for([1000, 1000, 1000, 1000, 1000]) == :unclear
expect verdict_for([980, 980, 980, 980, 980]) == :unclear
expect verdict_for([1020, 1020, 1020, 1020, 1020]) == :unclear
expect verdict_for([500, 500, 500, 500, 1010]) == :unclear

// Returns what `compare` prints under the line that names the change.
fn before_and_after(take pairs: List<Pair>) -> Text {
  page =
    pages.for_compare([pages.Change { date: date(1), note: Note { text: "lower" }, pairs }], [])
  page.strip_prefix("== {date(1)}  lower\n") else panic("the page begins with its note")
}

fn page_for(count: Size, watts_after: Int) -> Text {
  pair = Pair { before: day(0, -20), after: day(2, 30, watts_after) }
  before_and_after(List.filled(count, pair))
}

test "the owner reads each side's own figures, and the verdict" {
  expect page_for(5, 690).contains("outdoors °C                -0.2    0.3\n")
  expect page_for(5, 690)
    .ends_with("3.45   5.00\nIt helped. The COP rose in 5 pairs, and fell in 0.")
  expect page_for(5, 1200)
    .ends_with("It made things worse. The COP rose in 0 pairs, and fell in 5.")
  expect page_for(5, 1000).ends_with("No clear difference. The COP rose in 0 pairs, and fell in 0.")
  expect page_for(4, 690).ends_with("Too early to tell: it takes 5 pairs.")
}

// Five pairs of days, each of which has just these minutes.
fn planned_pairs(before: [(house.Activity, Int)], after: [(house.Activity, Int)]) -> List<Pair> {
  List.filled(5, Pair { before: planned_day(0, before), after: planned_day(2, after) })
}

fn compare_plans(before: [(house.Activity, Int)], after: [(house.Activity, Int)]) -> Comparison {
  Comparison(planned_pairs(before, after))
}

test "a change that only adds defrosts or standby made things worse" {
  waste = each((house.Activity.defrosting, 1), (:resting, 60))
  expect compare_plans([(:heating, 10)], [(:heating, 10), waste]).verdict() == :worse
  expect compare_plans([(:heating, 10), waste], [(:heating, 10)]).verdict() == :better
}

// Its electricity alone costs 1.1%, and with the heat that it takes back, 3.3%.
test "the heat that a defrost takes back can decide the verdict" {
  expect compare_plans([(:heating, 45)], [(:heating, 45), (:defrosting, 1)]).verdict() == :worse
}

test "hot water has no say in the verdict" {
  compared = compare_plans([(:heating, 10)], [(:heating, 10), (:hot_water, 60)])
  expect (compared.verdict(), compared.gains, compared.losses) == (:unclear, 0, 0)
}

test "a comparison's figures are for one day, without hot water and less the defrosts" {
  pairs = planned_pairs(
    [(:heating, 72), (:defrosting, 12)],
    [(:heating, 60), (:resting, 6), (:heating, 60), (:resting, 54), (:hot_water, 30)],
  )
  expect before_and_after(pairs) == """
    5 pairs of similar days  before  after
    outdoors °C                 5.0    5.0
    radiators °C               45.0   45.0
    heat kWh a day             3.45   6.90
    electricity kWh a day      1.30   2.01
    needless restarts a day     0.0    1.0
    COP for the rooms          2.65   3.43
    It helped. The COP rose in 5 pairs, and fell in 0.
    """
}

test "a lead of exactly twice the square root may be luck" {
  expect verdict_for(List.filled(12, 500) + List.filled(4, 1010)) == :unclear
  expect verdict_for(List.filled(12, 500) + [1000, 1010, 1010, 1010]) == :better
}

test "there's no verdict if most pairs say one thing, and the totals another" {
  expect verdict_for(List.filled(15, 990) + [3000]) == :unclear
  expect verdict_for(List.filled(15, 1010) + [200]) == :unclear
}

// With its thermometers swapped for most of a day, a heat pump seems to take more than it gives.
test "a difference of under 3% is unclear, even if the COP is negative" {
  plan = [(house.Activity.heating, 1), (:defrosting, 50)]
  expect compare_plans(plan, [(:heating, 1), (:defrosting, each(49, 51))]).verdict() == :unclear
  expect compare_plans(plan, [(:heating, 1), (:defrosting, 20)]).verdict() == :better
}

test "each side adds up all of its own days" {
  compared = Comparison([
    Pair { before: day(0, 0, 1000), after: day(3, 0, 800) },
    Pair { before: day(1, 0, 500), after: day(4, 0, 600) },
  ])
  expect compared.before.tally.rooms().electricity == 1_500_000
  expect compared.after.tally.rooms().electricity == 1_400_000
  expect (compared.pair_count, compared.gains, compared.losses) == (2, 1, 1)
}

// An ideal heat pump's electricity grows with the lift from the outdoor air to the radiators.
fn ideal_day(number: Int, radiators: Int, outdoor: Int) -> HeatingDay {
  day(number, outdoor, radiators - outdoor)
}

test "a degree of milder weather doesn't show that a change helped" {
  pair = Pair { before: ideal_day(0, 3500, 1000), after: ideal_day(2, 3500, 1100) }
  expect Comparison(List.filled(5, pair)).verdict() == :unclear
}

test "the milder side has to win by 8% for each degree, and the colder side by 3%" {
  (outdoor, watts, verdict) = each(
    (100, 925, Verdict.better),
    (100, 926, :unclear),
    (50, 961, :better),
    (50, 962, :unclear),
    (-100, 970, :better),
    (-100, 971, :unclear),
  )
  pair = Pair { before: day(0, 0), after: day(2, outdoor, watts) }
  expect Comparison(List.filled(5, pair)).verdict() == verdict
}

type Radiators = Int where 3000 <= it <= 5500
type HeatingWeather = Int where -1000 <= it <= 1500
type Drift = Int where -100 <= it <= 100

// Five like days on each side. Those after the change are `drift` milder, and their radiators are
// `lowered` by that much.
fn ideal_verdict(radiators: Int, outdoor: Int, drift: Int, lowered: Int) -> Verdict {
  days = List.filled_by(5, number => ideal_day(number, radiators, outdoor))
    + List.filled_by(5, number => ideal_day(6 + number, radiators - lowered, outdoor + drift))
  Comparison(pairs_around(days, [date(5)], date(5))).verdict()
}

test "the weather alone never decides a verdict, and doesn't hide a change of 10 °C" (
  radiators: Radiators,
  outdoor: HeatingWeather,
  drift: Drift,
) {
  expect ideal_verdict(radiators, outdoor, drift, 0) == :unclear
  expect ideal_verdict(radiators + 1000, outdoor, drift, 1000) == :better
  expect ideal_verdict(radiators, outdoor, drift, -1000) == :worse
}

fn page_of(before: Summary, after: Summary) -> Text {
  pair = Pair { before: heating_day(0, before), after: heating_day(2, after) }
  before_and_after([pair])
}

test "a day that's a tenth unknown doesn't look like a saving" {
  cycle = house.summarize([(:heating, 30), (:resting, 10), (:heating, 20)])
  whole = summary.total(List.filled(10, cycle))
  var partial = summary.total(List.filled(9, cycle))
  partial.tally.add_unknown_seconds(3600)
  expect page_of(whole, partial).contains("""
    heat kWh a day            28.75  28.75
    electricity kWh a day      8.35   8.35
    needless restarts a day    10.0   10.0
    """)
}

type GapStart = Int where 0 <= it <= 5000
type GapSize = Int where 0 <= it <= 600

test "no gap in a steady house's readings changes what a comparison prints" (
  silent: sensors.Sensor,
  from: GapStart,
  size: GapSize,
) {
  readings = house.readings(0, [(:heating, 100)])
  heard = readings.filter(reading => {
    reading.sensor != silent or not (from <= reading.sample.at < from + size)
  })

  whole = summary.summarize(house.timeline(readings), 0, 6000, 200)
  partial = summary.summarize(house.timeline(heard), 0, 6000, 200)
  expect page_of(whole, partial) == page_of(whole, whole)
  expect page_of(partial, whole) == page_of(whole, whole)
}

// A day's unknown time.
table Unknown | seconds: Int {
  nothing     | 0
  just_under  | 1799
  half_hour   | 1800
  just_over   | 1801
  hour        | 3600
  tenth       | 8640
}

fn day_with_gap(number: Int, unknown: Unknown, watts: Int = 1000) -> HeatingDay {
  var made = day(number, 0, watts)
  made.summary.tally.add_unknown_seconds(unknown.seconds)
  made
}

fn line_about_gaps(gaps: [(Unknown, Unknown)]) -> List<Text> {
  before = F64(gaps.sum(gap => gap.0.seconds)) / F64(gaps.size) / 3600.0
  after = F64(gaps.sum(gap => gap.1.seconds)) / F64(gaps.size) / 3600.0
  if before < 0.5 and after < 0.5 { return [] }
  both = [before, after].map(hours => hours.round_to(1).to_fixed(1)).join(" and ")
  ["Restarts may be missed: {both} hours a day are unknown."]
}

// They follow the verdict, or the line about the COP.
fn warnings_in(page: Str) -> List<Text> { after_table(page)[1..] }

type PairCount = Int where 1 <= it <= 6
type Watts = Int where 900 <= it <= 1100

test "whatever the verdict, a table warns just when a side averages half an hour unknown" (
  gaps: [(Unknown, Unknown); 6],
  count: PairCount,
  watts: Watts,
) {
  pairs = gaps[..count].map(((before, after)) => Pair {
    before: day_with_gap(0, before),
    after: day_with_gap(2, after, watts),
  })

  expect warnings_in(before_and_after(pairs)) == line_about_gaps(gaps[..count])
  expect warnings_in(pages.for_compare_days(pairs[0], [])) == line_about_gaps(gaps[..1])
}

// ## Two days that the owner picks

test "picked days are paired with the earlier first, whatever changes lie between them" {
  days = [day(5, 0, 800), day(3, 0, 900), day(0, 0, 1000)]
  changes = [date(1), date(2), date(4)]
  (one, other) = each((0, 5), (5, 0))
  expect pick_pair(days, changes[..each(0..=3)], date(one), date(other))
    == Pair { before: days[2], after: days[0] }
}

fn pick_by_weather(before: Int, after: Int) -> Pair {
  pick_pair([day(0, before), day(2, after)], [], date(0), date(2))
}

test "picked days are paired only if they're a degree apart at most" {
  expect pick_by_weather(-50, each(50, -150)).after.date == date(2)
  expect pick_by_weather(-50, each(51, -151)) fails :different_weather(101)
}

// Days 0, 2 and 5 are heating days, each with its own weather. Days 2 and 3 have a note.
fn pick(one: Int, other: Int) -> Pair {
  pick_pair([day(0, 0), day(2, 500), day(5, 1000)], [date(3), date(2)], date(one), date(other))
}

test "the earlier day's fault comes first, then the later day's, and then the weather" {
  (earlier, later, fault) = each(
    (0, 1, NoPair.not_a_heating_day(date(1))),
    (0, 2, :settings_changed(date(2))),
    (0, 3, :settings_changed(date(3))),
    (1, 2, :not_a_heating_day(date(1))),
    (1, 4, :not_a_heating_day(date(1))),
    (2, 3, :settings_changed(date(2))),
    (3, 4, :settings_changed(date(3))),
    (4, 5, :not_a_heating_day(date(4))),
    (0, 5, :different_weather(1000)),
  )
  (one, other) = each((earlier, later), (later, earlier))
  var found: NoPair? = none
  _ = pick(one, other) catch reason { found = reason }
  expect found == fault
}

test "picked days' figures and COPs are for the rooms, as in any comparison" {
  before = planned_day(0, [(:heating, 72), (:defrosting, 12)])
  after = planned_day(2, [
    (:heating, 60),
    (:resting, 6),
    (:heating, 60),
    (:resting, 54),
    (:hot_water, 30),
  ])
  expect pages.for_compare_days(Pair { before, after }, []) == """
    day                      2024-10-04  2024-10-06
    outdoors °C                     5.0         5.0
    radiators °C                   45.0        45.0
    heat kWh a day                 3.45        6.90
    electricity kWh a day          1.30        2.01
    needless restarts a day         0.0         1.0
    COP for the rooms              2.65        3.43
    The COP rose by 0.78.
    """
}

// Returns the two COPs in the table, and the line after it.
fn cops_and_change(before: HeatingDay, after: HeatingDay) -> Text {
  page = pages.for_compare_days(Pair { before, after }, [])
  ending = page.cut_text("COP for the rooms").1 else panic("the table has that row")
  ending.words().list().join(" ")
}

test "the line after the table goes by the COPs as they're printed" {
  (before, after, ending) = each(
    (1151, 1149, "3.00 3.00 The COP stayed the same."),  // 2.9974 and 3.0026
    (1149, 1148, "3.00 3.01 The COP rose by 0.01."),     // 3.0026 and 3.0052
    (1148, 1152, "3.01 2.99 The COP fell by 0.02."),     // 3.0052 and 2.9948
    (1200, 1199, "2.88 2.88 The COP stayed the same."),  // exactly 2.875, and 2.8774
    (1725, 1150, "2.00 3.00 The COP rose by 1.00."),
  )
  expect cops_and_change(day(0, 0, before), day(2, 0, after)) == ending
}

test "that line is right for a negative COP too" {
  before = planned_day(0, [(:heating, 1), (:defrosting, 8)])
  after = planned_day(2, [(:heating, 1), (:defrosting, 4)])
  expect cops_and_change(before, after) == "-4.83 -3.45 The COP rose by 1.38."
}

// Returns the cells under the date of `shown`.
fn column(shown: HeatingDay, beside: HeatingDay) -> List<Text> {
  page = pages.for_compare_days(pick_pair([shown, beside], [], shown.date, beside.date), [])
  from_right = if shown.date < beside.date { 1 } else { 0 }
  page.lines()[..7].map(line => "{line.words().list().reversed()[from_right]}")
}

type Minutes = Int where 0 <= it <= 10
type Plan = [(house.Activity, Minutes); 3]

fn varied_day(number: Int, plan: Plan, unknown: Minutes) -> HeatingDay {
  var whole: List<(house.Activity, Int)> = [(:heating, 5)]
  for (activity, minutes) in plan { whole.push((activity, minutes)) }
  var made = planned_day(number, whole)
  made.summary.tally.add_unknown_seconds(60 * unknown)
  made
}

test "a day's column is the same on either side, and beside any day" (plans: [(Plan, Minutes); 3]) {
  days = List.filled_by(3, number => varied_day(number, plans[number].0, plans[number].1))
  expect column(days[1], days[0])[0] == "{date(1)}"
  expect column(days[1], days[0]) == column(days[1], days[2])
}
