// Works through the saved readings a little at a time, so that new ones aren't held up.
import tasks
import server/rules
import server/store
import ./calendar { Period }
import ./heating_days { HeatingDay }
import ./state { State, database }
import ./summary { Day }

// Returns the period's days up to `now`, or with no period, every day since the first reading.
pub fn days(saved: Frozen<State>, period: Period?, now: Int) -> List<Day> {
  today = calendar.date_of(now)
  dates = match period {
    some(Period { first, last }) => first.through(min(last, today))
    none => {
      first_hour = store.read_state(copy saved, state => state.first_hour()) else return []
      calendar.date_of(first_hour).through(today)
    }
  }

  dates.map(date => {
    day = calendar.span_of(date)
    summary = store.read_state(copy saved, state => state.summarize(day.from, day.end_by(now)))
    Day { date, summary }
  })
}

pub fn usable_days(saved: Frozen<State>, period: Period?, now: Int) -> List<HeatingDay> {
  heating_days.select(days(saved, period, now), calendar.date_of(now))
}

// Runs until it's canceled. Reports are right without it, but slower.
pub fn keep_settled() {
  while tasks.sleep(1m) is :woke {
    settle_ended_hours() catch failure {
      if not tasks.is_canceled() { Log.line("can't save an hour's summary: {failure}") }
    }
  }
}

fn settle_ended_hours() {
  hours = database.state().hours_to_settle(calendar.now())
  for hour in hours {
    database.change(rules.no_caller(), (state, _) => state.settle(hour))
  }
}
