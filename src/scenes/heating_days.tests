// What `demand` and both forms of `compare` must all do with the days that they use.
import server/scenarios { wait }
import /src/main { with_server }
import ./client { ask, line_of, send }
import ./planned_house { send_day, winter_day }
import ./steady_house { Values, january, weather }

with scenarios

// The thermometer sticks on the eighth, as the weather turns milder.
fn with_stuck_thermometer(at: Int) -> Values {
  if at < january(8) { return Values { outdoor: weather(at) } }
  Values { return_pipe: 36.0, electricity: 946.0, outdoor: 5.0 }
}

fn expect_stuck_days_left_out() {
  expect ask("compare")
    == "== 2026-01-07  nothing\nNo heating days before and after it had similar weather."
  expect ask("compare 2026-01-02 2026-01-10") == "error: 2026-01-10 isn't a heating day"
  expect ask("demand 2026-01-06 2026-01-13") == "No fit yet: it takes 5 heating days, and has 2."

  report = ask("report 2026-01-10")
  expect line_of(report, "COP:").starts_with("3.50 overall")
  expect line_of(report, "Mean °C:").starts_with("5.0 outdoors")
}

test "a day whose outdoor temperature never moves isn't paired or fitted, and is still reported" {
  set_time_limit(120s)
  with_server(() => {
    steady_house.send(january(1), january(14), at => with_stuck_thermometer(at))
    expect ask("note 2026-01-07 nothing") == "ok"
    expect_stuck_days_left_out()

    wait(3m)
    expect send("outdoor 5.01 1768042830") == "ok 1"
    moved = ask("compare")
    expect moved.contains("\n1 pair of similar days ")
    expect line_of(moved, "COP for the rooms") == "3.00 3.50"
    expect moved.ends_with("\nToo early to tell: it takes 5 pairs.")

    wait(3m)
    expect ask("correct outdoor 2026-01-10T12:00 2026-01-10T12:01 drop") == "ok 1"
    expect_stuck_days_left_out()
  })
}

test "every reply that sets days against each other warns of a correction that has only some" {
  set_time_limit(120s)
  commands: List<(Str, List<Int>)> = [
    ("demand", [8, 10, 12]),
    ("demand 2027-01-09 2027-01-13", [10, 12]),
    ("demand 2027-01-10 2027-01-11", [10]),
    ("demand 2027-01-11 2027-01-11", []),
    ("compare", [8, 10]),
    ("compare 2027-01-08 2027-01-12", [8, 12]),
  ]

  // Each is a day and an hour.
  edges = [(8, 0), (9, 0), (10, 12), (12, 0), (13, 0)]
  with_server(() => {
    for day in [8, 10, 12] { send_day(day, 5, winter_day(3)) }
    expect ask("note 2027-01-09 x") == "ok"
    for i, from in edges {
      for to in edges[i + 1..] {
        span = [from, to].map(((day, hour)) => "2027-01-{day.zero_pad(2)}T{hour.zero_pad(2)}:00")
        number = line_of(ask("correct flow {span.join(" ")} times 1"), "ok")
        for (command, days) in commands {
          is_partial = days.any(day => from < (day + 1, 0) and (day, 0) < to)
            and days.any(day => (day, 0) < from or to < (day + 1, 0))
          expect ask(command).ends_with("\nCorrection {number} covers only part of these days.")
            == is_partial
        }

        expect ask("uncorrect {number}") == "ok"
      }
    }
  })
}
