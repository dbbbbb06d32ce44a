// Handles one of the owner's connections. A request is a line, and a reply ends with an empty line.
// A change gets a short `ok` or `error:` from here, and pages.stet words whatever is read.
import error
import net
import time { Date }
import server/listener
import server/rules
import server/store
import ./calendar { Period, Span }
import ./comparison
import ./correcting { Correction }
import ./history
import ./modes { Threshold }
import ./pages
import ./requests { Request }
import ./sensors { Sensor }
import ./state { State, database }

const max_line_size = 4_096

pub const options: listener.Options = listener.Options {
  idle_timeout: 10m,
  request_read_timeout: 1m,
  shutdown_timeout: 4s,
}

pub fn handle_connection(edit connection: listener.Connection) {
  loop {
    connection.mark_idle()
    line = connection.read_line(max_line_size)
    now = calendar.now()
    request = requests.parse(line, now) catch problem {
      connection.send("error: {problem.message}\n\n")

      // The client may be speaking another protocol, so its later lines mustn't run as commands.
      if problem is :unknown { return }
      continue
    }

    reply = respond(request, now) catch failure { store_failed(failure) }
    connection.send("{reply}\n\n")
  }
}

// The protocol has no message for the end of a connection.
pub fn send_goodbye(_socket: net.Conn, _reason: listener.EndReason) {}

fn store_failed(failure: error.Error) -> Text {
  Log.line("can't answer the owner: {failure}")
  "error: the notebook couldn't be read or saved, so try again"
}

fn respond(request: Request, now: Int) -> Text {
  saved = database.state()
  match request {
    :help => requests.help
    :status => status(saved, now)
    :report(period) => pages.for_report(history.days(saved, period, now))
    :days(period) => pages.for_days(history.days(saved, period, now))
    :demand(period) => demand(saved, period, now)
    :compare => compare(saved, now)
    :compare_days(one, other) => compare_days(saved, one, other, now)
    :threshold(watts) => set_threshold(watts)
    :note(date, text) => add_note(date, text)
    :forget(date) => forget_note(date)
    :notes => pages.for_notes(saved.notes.all().to_list())
    :correct(correction) => correct(correction)
    :corrections => pages.for_corrections(corrections_in(saved))
    :uncorrect(number) => uncorrect(number)
    :calibrate(span) => calibrate(saved, span, now)
  }
}

fn status(saved: Frozen<State>, now: Int) -> Text {
  latest =
    store.read_state(saved, state => Sensor.all.map(sensor => (sensor, state.latest_sent(sensor))))
  pages.for_status(latest, saved.threshold, now)
}

fn demand(saved: Frozen<State>, period: Period?, now: Int) -> Text {
  // The fit is given no stuck thermometer's day.
  claim before pages.for_demand(given, _) {
    every day in given { day.summary.outdoor_course is :moving }
  }

  pages.for_demand(history.usable_days(saved, period, now), corrections_in(saved))
}

fn compare(saved: Frozen<State>, now: Int) -> Text {
  // A comparison is told of every note, so that it stops at the others.
  claim before comparison.pairs_around(_, given, change) {
    given.has(change)
      and every date: Date { given.has(date) == (saved.notes.row(date) is not none) }
  }

  // It's given no stuck thermometer's day.
  claim before comparison.pairs_around(given, _, _) {
    every day in given { day.summary.outdoor_course is :moving }
  }

  dates = saved.notes.all().keys()

  // Without a note, there's no need to go through the days.
  if dates.is_empty() { return pages.for_compare([], []) }
  days = history.usable_days(saved, none, now)
  changes = saved.notes.all().to_list().map(((date, note)) => {
    pages.Change { date, note, pairs: comparison.pairs_around(days, dates, date) }
  })

  pages.for_compare(changes, corrections_in(saved))
}

fn compare_days(saved: Frozen<State>, one: Date, other: Date, now: Int) -> Text {
  // A table has the two days that were named, in similar weather that moved, and neither has a
  // note.
  claim before pages.for_compare_days(shown, _) {
    shown.before.date == min(one, other)
      and shown.after.date == max(one, other)
      and -100 <= shown.before.outdoor - shown.after.outdoor <= 100
      and shown.before.summary.outdoor.mean() == shown.before.outdoor
      and shown.after.summary.outdoor.mean() == shown.after.outdoor
      and shown.before.summary.outdoor_course is :moving
      and shown.after.summary.outdoor_course is :moving
      and saved.notes.row(one) is none
      and saved.notes.row(other) is none
  }

  days = history.usable_days(saved, Period { first: one, last: one }, now)
    + history.usable_days(saved, Period { first: other, last: other }, now)
  pair = comparison.pick_pair(days, saved.notes.all().keys(), one, other) catch reason {
    return pages.for_refused_days(reason)
  }

  pages.for_compare_days(pair, corrections_in(saved))
}

fn calibrate(saved: Frozen<State>, span: Span, now: Int) -> Text {
  found = store.read_state(saved, state => state.calibrate(span.from, span.end_by(now)))
  pages.for_calibrate(found)
}

fn corrections_in(saved: State) -> List<(Int, Correction)> { saved.corrections.all().to_list() }

fn set_threshold(watts: Threshold) -> Text {
  database.change(rules.no_caller(), (state, _) => state.set_threshold(watts))
  "ok"
}

fn add_note(date: Date, text: Text) -> Text {
  is_saved = database.change(rules.no_caller(), (state, _) => state.add_note(date, text))
  if is_saved { "ok" } else { "error: {date} has another note, so forget that first" }
}

fn forget_note(date: Date) -> Text {
  was_there = database.change(rules.no_caller(), (state, _) => state.forget_note(date))
  if was_there { "ok" } else { "error: {date} has no note" }
}

fn correct(correction: Correction) -> Text {
  match database.change(rules.no_caller(), (state, _) => state.correct(correction)) {
    :in_force(number) => "ok {number}"
    :overlaps(number) => "error: that overlaps correction {number}"
  }
}

fn uncorrect(number: Int) -> Text {
  was_there = database.change(rules.no_caller(), (state, _) => state.uncorrect(number))
  if was_there { "ok" } else { "error: there is no correction {number}" }
}
