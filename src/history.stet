// Works through the saved readings a little at a time, so that new ones aren't held up.
import tasks
import server/rules
import ./calendar
import ./state { database }

// Runs until it's canceled. Reports are right without it, but slower.
pub fn keep_settled() {
  while tasks.sleep(1m) is :woke {
    settle_ended_hours() catch failure {
      if not tasks.is_canceled() { Log.line("can't save an hour's summary: {failure}") }
    }
  }
}

fn settle_ended_hours() {
  hours = database.state().hours_to_settle(calendar.now())
  for hour in hours {
    database.change(rules.no_caller(), (state, _) => state.settle(hour))
  }
}
