// Words the reply to each command that reads the notebook, from its first line to its last warning.
// A page is named for the command that it answers.
import time { Date }
import unicode
import ./calendar
import ./calibration { Differences }
import ./comparison { Comparison, NoPair, Pair }
import ./correcting { Correction }
import ./demand
import ./heating_days { HeatingDay }
import ./modes { Mode, Threshold }
import ./sensors { Sample, Sensor }
import ./state { Note }
import ./summary { Average, Day, Summary }
import ./tally { Totals }

const no_readings: Str = "There are no readings yet."
const no_notes: Str = "No settings change has been noted."

fn fixed(number: F64, places: Int) -> Text { number.round_to(places).to_fixed(places) }

fn hours(seconds: Int) -> Text { fixed(F64(seconds) / 3600.0, 1) }

fn kwh(millijoules: F64) -> Text { fixed(millijoules / 3.6e9, 2) }

// Prints a number that's kept in hundredths.
fn hundredths(number: Int, places: Int = 2) -> Text { fixed(F64(number) / 100.0, places) }

fn degrees(average: Average) -> Text { hundredths(average.mean() else return "-", 1) }

// In hundredths.
fn rounded_cop(totals: Totals) -> Int? { (100.0 * try totals.efficiency()).round().to_int() }

fn cop(totals: Totals) -> Text { hundredths(rounded_cop(totals) else return "-") }

// The first column has labels, and the others have numbers.
fn lay_out_table(rows: [List<Text>]) -> Text {
  var alignments: List<unicode.Align> = [:left]
  alignments.grow_to(rows[0].size, :right)
  unicode.format_table(rows, alignments).trim_end()
}

// ## Sensors and their corrections

pub fn for_status(latest: [(Sensor, Sample?)], threshold: Threshold, now: Int) -> Text {
  rows = latest.map(((sensor, sample)) => status_row(sensor, sample, now))
  listing = unicode.format_table(rows, [:left, :right]).trim_end()
  "{listing}\nThe compressor counts as running from {threshold} W."
}

fn status_row(sensor: Sensor, latest: Sample?, now: Int) -> List<Text> {
  sample = latest else return [sensor.name, "-", sensor.unit, "never heard from"]
  [
    sensor.name,
    hundredths(sample.value),
    sensor.unit,
    calendar.clock_time(sample.at),
    if now - sample.at < sensor.lifetime { "ok" } else { "silent" },
  ]
}

pub fn for_corrections(corrections: [(Int, Correction)]) -> Text {
  if corrections.is_empty() { return "There are no corrections." }
  corrections.map(((number, correction)) => "{number} {correction_words(correction)}").join("\n")
}

// These are the arguments that would make it again.
fn correction_words(correction: Correction) -> Text {
  from = calendar.clock_minute(correction.span.from)
  to = correction.span.to.map(end => calendar.clock_minute(end)) else "onward"
  adjustment: Text = match correction.adjustment {
    :add(offset) => "add {offset.text()}"
    :times(factor) => "times {factor.text()}"
    :drop => "drop"
  }

  "{correction.sensor.name} {from} {to} {adjustment}"
}

pub fn for_calibrate(found: Differences) -> Text {
  (some(back), some(radiator)) = (found.return_pipe.mean(), found.radiator_pipe.mean())
    else return "The water didn't circulate in standby for over ten minutes."

  """
    Seconds counted: {found.return_pipe.seconds}
    return_pipe minus supply_pipe: {hundredths(back)} °C
    radiator_pipe minus supply_pipe: {hundredths(radiator)} °C
    """
}

// ## Efficiency

pub fn for_report(days: [Day]) -> Text {
  if days.is_empty() { return no_readings }
  total = summary.total(days.map(day => day.summary))
  tally = total.tally

  var rows: List<List<Text>> = [["mode", "hours", "heat kWh", "electricity kWh"]]
  for mode in Mode.all { rows.push(totals_row(mode.title, tally.in_mode(mode))) }
  rows.push(totals_row("all measured", tally.measured()))
  rows.push(["unknown", hours(tally.unknown_seconds)])

  """
    {days[0].date} to {days[days.size - 1].date}
    {lay_out_table(rows)}
    COP: {cop(tally.measured())} overall, {cop(tally.rooms())} for the rooms, {cop(tally.in_mode(:hot_water))} for hot water
    Starts: {total.starts.all}, of which {total.starts.needless} needless
    Mean °C: {degrees(total.outdoor)} outdoors, {degrees(total.radiators)} to the radiators
    """
}

fn totals_row(label: Str, totals: Totals) -> List<Text> {
  [label, hours(totals.seconds), kwh(F64(totals.heat)), kwh(F64(totals.electricity))]
}

pub fn for_days(days: [Day]) -> Text {
  if days.is_empty() { return no_readings }
  var rows: List<List<Text>> = [
    ["date", "unknown h", "outdoor °C", "heat kWh", "electricity kWh", "COP", "starts", "needless"],
  ]
  for day in days {
    measured = day.summary.tally.measured()
    rows.push([
      "{day.date}",
      hours(day.summary.tally.unknown_seconds),
      degrees(day.summary.outdoor),
      kwh(F64(measured.heat)),
      kwh(F64(measured.electricity)),
      cop(measured),
      "{day.summary.starts.all}",
      "{day.summary.starts.needless}",
    ])
  }

  lay_out_table(rows)
}

// ## Demand

// Dutch heating systems are sized for this outdoor temperature.
const design_degrees = -10.0

pub fn for_demand(days: [HeatingDay], corrections: [(Int, Correction)]) -> Text {
  with_warnings(describe_fit(days), days, corrections)
}

fn describe_fit(days: [HeatingDay]) -> Text {
  points = days.map(day => demand.Point { outdoor: day.outdoor, watts: day.demand_watts() })
  fit = demand.fit(points) catch reason { return why_no_fit(reason) }
  design_kw = fixed(fit.watts_at(design_degrees) / 1000.0, 1)
  caveat = if fit.coldest > design_degrees { " (colder than any day measured)" } else { "" }

  """
    Fitted to {fit.days} heating days, from {fixed(fit.coldest, 1)} to {fixed(fit.warmest, 1)} °C outdoors
    Heat loss: {fixed(fit.watts_per_degree, 0)} W for each degree colder
    No heating needed above: {fixed(fit.balance, 1)} °C
    Needed at {design_degrees} °C: {design_kw} kW{caveat}
    The temperature explains {fixed(100.0 * fit.explained, 0)}% of the variation between days.
    """
}

fn why_no_fit(reason: demand.NoFit) -> Text {
  match reason {
    :too_few_days(count) => "No fit yet: it takes {demand.min_days} heating days, and has {count}."
    :same_weather =>
      "No fit yet: it takes days that are {demand.min_spread_degrees} °C apart outdoors."
    :no_trend => "No fit: the colder days didn't take more heat."
  }
}

// ## Settings

pub fn for_notes(notes: [(Date, Note)]) -> Text {
  if notes.is_empty() { return no_notes }
  notes.map(((date, note)) => note_line(date, note)).join("\n")
}

fn note_line(date: Date, note: Note) -> Text { "{date}  {note.text}" }

// A noted change, and the days on either side of it that were paired.
pub data Change { date: Date, note: Note, pairs: List<Pair> }

pub fn for_compare(changes: [Change], corrections: [(Int, Correction)]) -> Text {
  if changes.is_empty() { return no_notes }
  sections = changes.map(change => {
    "== {note_line(change.date, change.note)}\n{before_and_after(change.pairs, corrections)}"
  })

  sections.join("\n")
}

fn before_and_after(pairs: [Pair], corrections: [(Int, Correction)]) -> Text {
  if pairs.is_empty() {
    return "No heating days before and after it had similar weather."
  }

  compared = Comparison(pairs)
  how_many = compared.pair_count.with_noun("pair", "pairs")
  heading: List<Text> = ["{how_many} of similar days", "before", "after"]
  score = "The COP rose in {compared.gains} pairs, and fell in {compared.losses}."
  verdict: Text = match compared.verdict() {
    :too_few_pairs => "Too early to tell: it takes {comparison.min_pairs} pairs."
    :better => "It helped. {score}"
    :worse => "It made things worse. {score}"
    :unclear => "No clear difference. {score}"
  }

  page = "{side_by_side(heading, compared)}\n{verdict}"
  with_warnings(page, comparison.paired_days(pairs), corrections, compared)
}

pub fn for_compare_days(pair: Pair, corrections: [(Int, Correction)]) -> Text {
  heading: List<Text> = ["day", "{pair.before.date}", "{pair.after.date}"]

  // The COPs are rounded first, so that this line agrees with the table above it.
  gain = rooms_cop(pair.after) - rooms_cop(pair.before)
  change: Text = if gain > 0 {
    "rose by {hundredths(gain)}"
  } else if gain < 0 {
    "fell by {hundredths(-gain)}"
  } else {
    "stayed the same"
  }

  compared = Comparison([pair])
  page = "{side_by_side(heading, compared)}\nThe COP {change}."
  with_warnings(page, [pair.before, pair.after], corrections, compared)
}

fn rooms_cop(day: HeatingDay) -> Int {
  rounded_cop(day.summary.tally.rooms()) else panic("the compressor runs on a heating day")
}

// This is the reply instead, if the two days can't be compared.
pub fn for_refused_days(reason: NoPair) -> Text {
  why: Text = match reason {
    :settings_changed(date) => "the settings changed on {date}"
    :not_a_heating_day(date) => "{date} isn't a heating day"
    :different_weather(gap) => {
      limit = hundredths(comparison.max_gap)
      "those days were {hundredths(gap)} °C apart outdoors, and the limit is {limit} °C"
    }
  }

  "error: {why}"
}

fn side_by_side(take heading: List<Text>, compared: Comparison) -> Text {
  rows: List<List<Text>> = [
    heading,
    sides(compared, "outdoors °C", side => degrees(side.outdoor)),
    sides(compared, "radiators °C", side => degrees(side.radiators)),
    sides(compared, "heat kWh a day", side => kwh(compared.per_day(side, side.tally.rooms().heat))),
    sides(
      compared,
      "electricity kWh a day",
      side => kwh(compared.per_day(side, side.tally.rooms().electricity)),
    ),
    sides(
      compared,
      "needless restarts a day",
      side => fixed(compared.per_day(side, side.starts.needless), 1),
    ),
    sides(compared, "COP for the rooms", side => cop(side.tally.rooms())),
  ]

  lay_out_table(rows)
}

fn sides(compared: Comparison, label: Str, cell: fn(Summary) -> Text) -> List<Text> {
  [label, cell(compared.before), cell(compared.after)]
}

// ## Warnings

// Adds every warning about the days that a page goes by, each on a line, and in this order. Only a
// comparison has the one about restarts.
fn with_warnings(
  take page: Text,
  days: [HeatingDay],
  corrections: [(Int, Correction)],
  compared: Comparison? = none,
) -> Text {
  var lines: List<Text> = [page]
  if compared is some(both) and both.may_miss_restarts() { lines.push(restart_warning(both)) }
  for number in heating_days.partial_corrections(days, corrections) {
    lines.push("Correction {number} covers only part of these days.")
  }

  lines.join("\n")
}

fn restart_warning(compared: Comparison) -> Text {
  both = [compared.before, compared.after].map(
    side => fixed(F64(side.tally.unknown_seconds) / F64(compared.pair_count) / 3600.0, 1)
  )
  "Restarts may be missed: {both.join(" and ")} hours a day are unknown."
}
