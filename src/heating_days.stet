// Picks the days that say something about the house. Its walls store heat for hours, so only a
// whole day's heat can be set against the weather.
import time { Date }
import ./calendar
import ./correcting { Correction }
import ./summary { Day, Summary }

const min_percent_known = 90

// This leaves out summer, and holidays with the heating off.
const min_heating_seconds = 3600

// A heater inside the tank also looks like room heating, but the water carries none of its heat.
// Whatever does warm the rooms delivers about as much as it draws, or more.
const min_percent_delivered = 50

// `outdoor` is the day's mean, in hundredths of a degree.
pub data HeatingDay { date: Date, outdoor: Int, summary: Summary }

pub fn select(days: [Day], today: Date) -> List<HeatingDay> {
  // The temperature by which a day is paired is its own mean, over nearly all of a finished day.
  claim every day in result {
    days.has(Day { date: day.date, summary: day.summary })
      and day.date < today
      and day.summary.outdoor.mean() == day.outdoor
      and 10 * day.summary.outdoor.seconds >= 9 * day.summary.tally.counted()
  }

  // No stuck thermometer's day gets through.
  claim every day in result { day.summary.outdoor_course is :moving }

  days.filter(day => day.date < today and is_informative(day.summary)).map(day => {
    outdoor = day.summary.outdoor.mean() else panic("most of the day's weather is known")
    HeatingDay { date: day.date, outdoor, summary: day.summary }
  })
}

fn is_informative(summary: Summary) -> Bool {
  known = min(summary.tally.measured().seconds, summary.outdoor.seconds)
  heating = summary.tally.in_mode(:heating)
  100 * known >= min_percent_known * summary.tally.seconds()
    and heating.seconds >= min_heating_seconds
    and 100 * heating.heat >= min_percent_delivered * heating.electricity
    and summary.outdoor_course is :moving  // Otherwise the thermometer is taken to be stuck.
}

// The mean heat that went to the rooms, over the seconds that were measured.
pub fn HeatingDay.demand_watts(self) -> F64 {
  F64(@summary.tally.rooms().heat) / 1000.0 / F64(@summary.tally.measured().seconds)
}

// A correction that covers only part of the days can itself look like a gain, or bend a fit.
// Returns the numbers of those that do.
pub fn partial_corrections(days: [HeatingDay], corrections: [(Int, Correction)]) -> List<Int> {
  spans = days.map(day => calendar.span_of(day.date))
  partial = corrections.filter(((_, correction)) => {
    correction.adjustment is not :drop
      and spans.any(day => correction.span.has_any(day))
      and not spans.all(day => correction.span.has_all(day))
  })

  partial.map(((number, _)) => number)
}
