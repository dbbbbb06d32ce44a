// Compares the days before and after a settings change. The weather moves the efficiency more than
// most settings do, so a day counts only if there's one like it on the other side.
import time { Date }
import ./heating_days { HeatingDay }
import ./summary { Summary }

// In hundredths of a degree.
pub const max_gap = 100

// The sign test in `verdict` can't be passed with fewer.
pub const min_pairs = 5

// A smaller gain in efficiency than this isn't a clear one.
const min_gain = 0.03

// What one degree of milder weather can gain by itself. It's the most with cool radiators on a mild
// day: at 30 °C, going from 15 to 16 °C outdoors gains an ideal heat pump 7%.
const max_gain_per_degree = 0.08

// A restart can't be seen in unknown time, and this much a day is worth a warning.
const min_unknown_seconds = 1_800

pub data Pair { before: HeatingDay, after: HeatingDay }

fn outdoor_gap(one: HeatingDay, other: HeatingDay) -> Int { (one.outdoor - other.outdoor).abs() }

// Pairs days from the two settings on either side of `change`. The day of a change has
// some of each setting, so it's left out.
pub fn pairs_around(days: [HeatingDay], changes: [Date], change: Date) -> List<Pair> {
  // The two days' mean outdoor temperatures are at most one degree apart.
  claim every pair in result { -100 <= pair.before.outdoor - pair.after.outdoor <= 100 }
  claim every pair in result { days.has(pair.before) and days.has(pair.after) }

  // No other change can take the credit or the blame.
  claim every pair in result { pair.before.date < change < pair.after.date }
  claim every pair in result {
    every other in changes {
      if pair.before.date <= other <= pair.after.date { other == change }
    }
  }

  previous = changes.filter(other => other < change).max()
  next = changes.filter(other => other > change).min()
  before =
    days.filter(day => day.date < change and not (previous is some(date) and day.date <= date))
  after = days.filter(day => day.date > change and not (next is some(date) and day.date >= date))
  pair_up(before, after)
}

spec fn is_candidate(before: [HeatingDay], after: [HeatingDay], i: Int, j: Int) -> Bool {
  0 <= i < before.size
    and 0 <= j < after.size
    and -max_gap <= before[i].outdoor - after[j].outdoor <= max_gap
}

// Takes the closest pairs first, and uses each day once at most.
fn pair_up(before: [HeatingDay], after: [HeatingDay]) -> List<Pair> {
  claim every pair in result {
    before.has(pair.before)
      and after.has(pair.after)
      and -max_gap <= pair.before.outdoor - pair.after.outdoor <= max_gap
  }

  var candidates = List<(Int, Int)>()
  for i, earlier in before {
    invariant every found in candidates { is_candidate(before, after, found.0, found.1) }

    for j, later in after {
      if outdoor_gap(earlier, later) <= max_gap { candidates.push((i, j)) }
    }
  }

  candidates.sort_by(((i, j)) => outdoor_gap(before[i], after[j]))

  var pairs = List<Pair>(), used_before = Set<Int>(), used_after = Set<Int>()
  for (i, j) in candidates {
    if used_before.has(i) or used_after.has(j) { continue }
    used_before.add(i)
    used_after.add(j)
    pairs.push(Pair { before: before[i], after: after[j] })
  }

  pairs
}

// `gap` is in hundredths of a degree.
pub type NoPair = settings_changed(Date) | not_a_heating_day(Date) | different_weather(gap: Int)

// Pairs the two days that the owner picked, whatever changes lie between them.
pub fn pick_pair(days: [HeatingDay], changes: [Date], one: Date, other: Date) -> Pair {
  // They're the days that were named, with the earlier first, and each has its own figures.
  claim if succeeds {
    days.has(result.before)
      and days.has(result.after)
      and (result.before.date, result.after.date)
        == if one < other { (one, other) } else { (other, one) }
  }

  // Neither different weather nor a day with some of each setting can pass for a gain.
  claim if succeeds { -100 <= result.before.outdoor - result.after.outdoor <= 100 }
  claim if succeeds { not changes.has(one) and not changes.has(other) }

  // Nothing else is refused.
  claim if are_comparable(days, changes, one, other) { succeeds }

  before = pick_day(days, changes, min(one, other))
  after = pick_day(days, changes, max(one, other))
  gap = outdoor_gap(before, after)
  if gap > max_gap { fail NoPair.different_weather(gap) }
  Pair { before, after }
}

spec fn are_comparable(days: [HeatingDay], changes: [Date], one: Date, other: Date) -> Bool {
  not changes.has(one)
    and not changes.has(other)
    and any day in days { day.date == one }
    and any day in days { day.date == other }
    and every a in days {
      every b in days {
        if a.date == one and b.date == other { -100 <= a.outdoor - b.outdoor <= 100 }
      }
    }
}

fn pick_day(days: [HeatingDay], changes: [Date], date: Date) -> HeatingDay {
  if changes.has(date) { fail NoPair.settings_changed(date) }
  days.first_where(day => day.date == date) else fail NoPair.not_a_heating_day(date)
}

pub fn paired_days(pairs: [Pair]) -> List<HeatingDay> {
  pairs.flat_map(pair => [pair.before, pair.after])
}

pub type Verdict = too_few_pairs | better | worse | unclear

// `gains` and `losses` count the pairs in which the rooms' efficiency went up or down.
pub data Comparison { pair_count: Int, before: Summary, after: Summary, gains: Int, losses: Int }

pub fn Comparison.new(pairs: [Pair]) -> Comparison {
  Comparison {
    pair_count: pairs.size,
    before: summary.total(pairs.map(pair => pair.before.summary)),
    after: summary.total(pairs.map(pair => pair.after.summary)),
    gains: pairs.count(pair => efficiency(pair.after.summary) > efficiency(pair.before.summary)),
    losses: pairs.count(pair => efficiency(pair.after.summary) < efficiency(pair.before.summary)),
  }
}

// One side's mean for a day, given its total. Unknown time is taken to be like the measured time,
// or a sensor's outage would look like a saving.
pub fn Comparison.per_day(self, side: Summary, total: Int) -> F64 {
  share_measured = F64(side.tally.measured().seconds) / F64(side.tally.seconds())
  F64(total) / share_measured / F64(@pair_count)
}

// Scaling up can't mend the restarts if the unknown time is just when the compressor rests.
pub fn Comparison.may_miss_restarts(self) -> Bool {
  max(@before.tally.unknown_seconds, @after.tally.unknown_seconds)
    >= min_unknown_seconds * @pair_count
}

fn efficiency(days: Summary) -> F64 {
  days.tally.rooms().efficiency() else panic("the compressor runs on a heating day")
}

fn outdoor_degrees(days: Summary) -> F64 {
  F64(days.outdoor.mean() else panic("a heating day's weather is known")) / 100.0
}

fn is_clearly_better(days: Summary, others: Summary) -> Bool {
  weather_gain = max_gain_per_degree * (outdoor_degrees(days) - outdoor_degrees(others))
  efficiency(days) - efficiency(others) > max(min_gain, weather_gain) * efficiency(others).abs()
}

pub fn Comparison.verdict(self) -> Verdict {
  if @pair_count < min_pairs { return :too_few_pairs }

  // By luck, one side seldom leads by more than twice the square root of the number of pairs.
  lead = @gains - @losses
  if lead * lead <= 4 * @pair_count { return :unclear }
  if lead > 0 and is_clearly_better(@after, @before) { return :better }
  if lead < 0 and is_clearly_better(@before, @after) { return :worse }
  :unclear
}
