// `report`, `days` and `threshold`.
import tasks
import server/scenarios { checkpoint, kill, start, wait }
import /src/main { with_server }
import ./client { ask, line_of, noon, restart, send }
import ./planned_house { lines_for, morning, morning_report, send_day, winter_day }
import ./steady_house { Values, flickering_weather, one_am, stuck_from_two, three_am, two_am }

with scenarios

test "the report is the same before and after its hours are settled, and after a power failure" {
  with_server(() => {
    expect ask(each("report", "days")) == "There are no readings yet."
    expect send(lines_for(noon - 4 * 3600, morning).join("\n")) == "ok 858"
    expect ask("report") == morning_report

    wait(90s)
    expect ask("report today 2027-04-30") == morning_report

    restart()
    expect ask("report today", "later") == morning_report
  })
}

test "boards that send at once, as the hours are settled and the owner reads, lose nothing" {
  with_server(() => {
    parts = lines_for(noon - 4 * 3600, morning).chunks(300).map(lines => lines.join("\n"))
    expect send(parts[1]) == "ok 300"
    wait(Duration.from_ms((noon + 60) * 1000 - checkpoint().at))
    _ = simulate(only: [], () => tasks.map_index(4, i => {
      if i < parts.size { send(parts[i], "board-{i}") } else { ask("report") }
    }))

    expect ask("report") == morning_report
  })
}

// This is short enough to be run in many more orders.
test "a heat meter and an electricity meter that send at once are joined" {
  with_server(() => {
    at = noon - 120
    meters = [
      "flow 10 {at}\nsupply_pipe 45 {at}\nreturn_pipe 40 {at}\nradiator_pipe 45 {at}",
      "electricity 1000 {at}",
      "electricity 1000 {at}",
    ]

    replies = simulate(only: [], () => tasks.map_index(3, i => send(meters[i], "meter-{i}")))
    expect replies == ["ok 4", "ok 1", "ok 1"]
    expect line_of(ask("report"), "COP:") == "3.45 overall, 3.45 for the rooms, - for hot water"
  })
}

// ## Days

test "the days on which the clocks change have 23 and 25 hours" {
  with_server(() => {
    expect line_of(ask("report 2026-03-29"), "unknown") == "23.0"
    expect line_of(ask("report 2026-10-25"), "unknown") == "25.0"
  })
}

test "a run across midnight is split between its days" {
  with_server(() => {
    expect send(lines_for(noon - 13 * 3600, [(:heating, 179)]).join("\n")) == "ok 1074"
    expect ask("days") == """
      date        unknown h  outdoor °C  heat kWh  electricity kWh   COP  starts  needless
      2027-01-14       23.0         5.0      3.45             1.00  3.45       0         0
      2027-01-15       10.0         5.0      6.90             2.00  3.45       0         0
      """
  })
}

test "a period has its first and last days, and no others" {
  set_time_limit(120s)
  with_server(() => {
    for day in 8..=11 { send_day(day, 5, winter_day(day)) }
    period = "2027-01-09 2027-01-10"
    expect ask("demand") == "No fit yet: it takes 5 heating days, and has 4."
    expect ask("demand {period}") == "No fit yet: it takes 5 heating days, and has 2."
    expect line_of(ask("report {period}"), "room heating") == "19.0 65.55 19.00"
    expect ask("days {period}") == """
      date        unknown h  outdoor °C  heat kWh  electricity kWh   COP  starts  needless
      2027-01-09        0.0         5.0     34.50            12.62  2.73       4         1
      2027-01-10        0.0         5.0     37.95            13.61  2.79       4         1
      """
  })
}

// ## The threshold

test "a new threshold changes the past, and shows in the status" {
  with_server(() => {
    expect send(lines_for(noon - 4 * 3600, morning).join("\n")) == "ok 858"
    wait(90s)
    expect ask("threshold 1200") == "ok"
    expect line_of(ask("report"), "room heating") == "0.0 0.00 0.00"
    expect ask("status").ends_with("The compressor counts as running from 1200 W.")
  })
}

test "a pause counts only if the threshold is above what's drawn at rest, also after a kill" {
  with_server(() => {
    steady_house.send(one_am, three_am, at => {
      running = Values { outdoor: flickering_weather(at) }
      is_resting = (at - one_am) / 60 % 20 >= 10
      if is_resting { Values { ..running, flow: 0.0, electricity: 210.0 } } else { running }
    })

    expect ask("threshold 210") == "ok"
    expect line_of(ask("report 2026-01-15"), "Starts:") == "0, of which 0 needless"

    expect ask("threshold 211") == "ok"
    report = ask("report 2026-01-15")
    expect line_of(report, "Starts:") == "5, of which 5 needless"
    expect line_of(report, "standby").starts_with("1.0 ")

    kill()
    start([])
    expect ask("report 2026-01-15", "later") == report
    expect ask("status", "later").ends_with("\nThe compressor counts as running from 211 W.")
  })
}

// ## Restarts

test "the restart into a defrost is needless only if the defrost takes under 90 seconds" {
  (defrost_seconds, needless) = each((89, 1), (90, 0))
  pause = one_am + 20 * 60
  defrost = pause + 30
  with_server(() => {
    steady_house.send(one_am, two_am, seconds_apart: 1, at => Values {
      return_pipe: if defrost <= at < defrost + defrost_seconds { 45.0 } else { 35.0 },
      electricity: if pause <= at < defrost { 15.0 } else { 1380.0 },
      outdoor: flickering_weather(at),
    })

    expect line_of(ask("report 2026-01-15"), "Starts:") == "1, of which {needless} needless"
  })
}

// ## A meter that says 0 W

const stuck_report: Str = """
  2026-01-15 to 2026-01-15
  mode          hours  heat kWh  electricity kWh
  room heating    1.0      4.14             1.38
  hot water       0.0      0.00             0.00
  defrost         0.0      0.00             0.00
  standby         0.1      0.21             0.00
  all measured    1.1      4.35             1.38
  unknown        23.0
  COP: 3.15 overall, 3.15 for the rooms, - for hot water
  Starts: 0, of which 0 needless
  Mean °C: - outdoors, 40.0 to the radiators
  """

test "a meter that sticks at 0 W counts for three minutes, and still shows in the status" {
  with_server(() => {
    steady_house.send(one_am, three_am, at => stuck_from_two(at))
    expect ask("report 2026-01-15") == stuck_report
    expect line_of(ask("status"), "electricity") == "0.00 W 2026-01-15 02:59:00 silent"
  })
}

test "0 W is believed while the water carries under 1,000 W" {
  with_server(() => {
    steady_house.send(one_am, three_am, _ => Values {
      flow: 10.0,
      return_pipe: 38.56,
      electricity: 0.0,
    })

    expect line_of(ask("report 2026-01-15"), "standby") == "2.0 2.00 0.00"
  })
}

test "0 W isn't believed while the water carries 1,000 W, in either direction" {
  return_pipe = each(38.55, 41.45)
  with_server(() => {
    steady_house.send(one_am, three_am, _ => Values { flow: 10.0, return_pipe, electricity: 0.0 })
    expect line_of(ask("report 2026-01-15"), "unknown") == "24.0"
  })
}

test "a meter that really shows 0 W at rest is believed" {
  with_server(() => {
    steady_house.send(one_am, three_am, at => {
      minute = (at - one_am) / 60 % 15
      Values {
        flow: if minute < 12 { 12.0 } else { 0.0 },
        electricity: if minute < 10 { 1380.0 } else { 0.0 },
      }
    })

    report = ask("report 2026-01-15")
    expect line_of(report, "Starts:") == "7, of which 7 needless"
    expect line_of(report, "COP:") == "3.60 overall, 3.60 for the rooms, - for hot water"
  })
}

test "a late reading above 0 W has a later zero believed, in an hour that was settled" {
  late = two_am - 60
  with_server(() => {
    steady_house.send(one_am, three_am, at => {
      if at == late { Values { electricity: none } } else { stuck_from_two(at) }
    })

    expect line_of(ask("report 2026-01-15"), "COP:").starts_with("3.10 overall")

    wait(3m)
    restart()
    expect send("electricity 1380 {late}", "meter") == "ok 1"
    expect ask("report 2026-01-15", "later") == stuck_report
  })
}
