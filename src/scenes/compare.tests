// Both forms of `compare`. What it shares with `demand` is in heating_days.tests.
import tasks
import server/scenarios { move_clock, write_bytes }
import /src/main { with_server }
import ./client { after_table, ask, line_of }
import ./planned_house { send_day, winter_day }
import ./steady_house { Values, flickering_weather, january, weather }

with scenarios

// Fills the notebook with a week in which the radiators were turned down twice.
fn turn_down_twice() {
  steady_house.send(january(1), january(8), at => {
    (supply, watts) = if at < january(3) {
      (50.0, 1656.0)
    } else if at < january(5) {
      (45.0, 1500.0)
    } else {
      (40.0, 1380.0)
    }

    Values {
      supply_pipe: supply,
      return_pipe: supply - 5.0,
      radiator_pipe: supply,
      electricity: watts,
      outdoor: weather(at),
    }
  })

  expect ask("note 2026-01-03 down to 45") == "ok"
  expect ask("note 2026-01-05 down to 40") == "ok"
}

// ## Before and after each note

test "there's no comparison without a note, or without similar days" {
  with_server(() => {
    expect ask("compare") == "No settings change has been noted."
    expect ask("note yesterday lower") == "ok"
    expect ask("compare")
      == "== 2027-01-14  lower\nNo heating days before and after it had similar weather."
  })
}

// The first and last days are the most alike, but both changes lie between them. By hand, h hours
// of heating give the rooms 3.45 × (h - 1) kWh, for h + 0.5 + 0.01 × (21 - h) kWh.
test "each comparison stops at the other notes, and is about the rooms" {
  set_time_limit(120s)
  with_server(() => {
    send_day(8, 5, winter_day(3))
    send_day(10, 6, winter_day(11))
    send_day(12, 5, winter_day(19))
    expect ask("note 2027-01-11 second") == "ok"
    expect ask("note 2027-01-09 first") == "ok"
    expect ask("compare") == """
      == 2027-01-09  first
      1 pair of similar days   before  after
      outdoors °C                 5.0    6.0
      radiators °C               45.0   45.0
      heat kWh a day             6.90  34.50
      electricity kWh a day      3.68  11.60
      needless restarts a day     1.0    1.0
      COP for the rooms          1.88   2.97
      Too early to tell: it takes 5 pairs.
      == 2027-01-11  second
      1 pair of similar days   before  after
      outdoors °C                 6.0    5.0
      radiators °C               45.0   45.0
      heat kWh a day            34.50  62.10
      electricity kWh a day     11.60  19.52
      needless restarts a day     1.0    1.0
      COP for the rooms          2.97   3.18
      Too early to tell: it takes 5 pairs.
      """
  })
}

test "a comparison reaches back to earlier winters" {
  set_time_limit(120s)
  with_server(() => {
    for day in [8 - 2 * 365, 12] { send_day(day, 5, winter_day(3)) }
    expect ask("note 2026-07-01 new radiators") == "ok"
    expect ask("compare").contains("1 pair of similar days")
  })
}

test "with no dates, each step is still compared alone" {
  set_time_limit(120s)
  with_server(() => {
    turn_down_twice()
    reply = ask("compare")
    sections = reply.split_text("\n== ").list()
    expect sections.map(section => line_of(section, "COP for the rooms"))
      == ["2.50 2.76", "2.76 3.00"]
    for section in sections {
      expect section.contains("\n1 pair of similar days ")
      expect section.ends_with("\nToo early to tell: it takes 5 pairs.")
    }
  })
}

// ## Two days that the owner picks

const across_both: Str = "compare 2026-01-02 2026-01-06"

const both_steps: Str = """
  day                      2026-01-02  2026-01-06
  outdoors °C                     5.0         5.0
  radiators °C                   50.0        40.0
  heat kWh a day                99.36       99.36
  electricity kWh a day         39.74       33.12
  needless restarts a day         0.0         0.0
  COP for the rooms              2.50        3.00
  The COP rose by 0.50.
  """

test "two picked days are compared in either order, with or without notes between them" {
  set_time_limit(120s)
  with_server(() => {
    turn_down_twice()
    commands = [across_both, "compare 2026-01-06 2026-01-02"]
    for command in commands { expect ask(command) == both_steps }
    for date in ["2026-01-03", "2026-01-05"] { expect ask("forget {date}") == "ok" }
    for command in commands { expect ask(command) == both_steps }
  })
}

test "the days on which the clocks change are compared with their own 23 and 25 hours" {
  set_time_limit(120s)
  (spring, autumn) = (1_774_738_800, 1_792_879_200)  // the midnights at which they begin
  with_server(() => {
    for (from, hours) in [(spring, 23), (autumn, 25)] {
      steady_house.send(from, from + hours * 3600, at => Values { outdoor: flickering_weather(at) })
    }

    reply = ask("compare 2026-03-29 2026-10-25")
    expect line_of(reply, "heat kWh a day") == "95.22 103.50"
    expect line_of(reply, "electricity kWh a day") == "31.74 34.50"
    expect line_of(reply, "COP for the rooms") == "3.00 3.00"
    expect after_table(reply) == ["The COP stayed the same."]
  })
}

test "a correction can make a stuck thermometer's days move, and 5.25 °C is shown as 5.3" {
  set_time_limit(120s)
  command: Str = "compare 2026-01-01 2026-01-02"
  with_server(() => {
    steady_house.send(january(1), january(3), _ => Values { outdoor: 5.0 })
    expect ask(command) == "error: 2026-01-01 isn't a heating day"

    expect ask("correct outdoor 2026-01-01T12:00 2026-01-02T12:00 add 0.5") == "ok 1"
    reply = ask(command)
    expect line_of(reply, "outdoors °C") == "5.3 5.3"
    expect after_table(reply)
      == ["The COP stayed the same.", "Correction 1 covers only part of these days."]
  })
}

test "picked days go by the corrections, and warn of one that covers only part of them" {
  set_time_limit(120s)
  with_server(() => {
    turn_down_twice()
    as_sent = ask("compare 2026-01-06 2026-01-07")
    expect line_of(as_sent, "COP for the rooms") == "3.00 3.00"
    expect after_table(as_sent) == ["The COP stayed the same."]

    expect ask("correct electricity 2026-01-07 onward times 1.1") == "ok 1"
    as_corrected = ask("compare 2026-01-06 2026-01-07")
    expect line_of(as_corrected, "electricity kWh a day") == "33.12 36.43"
    expect line_of(as_corrected, "COP for the rooms") == "3.00 2.73"
    expect after_table(as_corrected)
      == ["The COP fell by 0.27.", "Correction 1 covers only part of these days."]
    expect ask(across_both) == both_steps

    // One of these lies between the two days, and the other has all of both.
    expect ask("correct flow 2026-01-03 2026-01-05 times 2") == "ok 2"
    expect ask("correct outdoor 2026-01-02 2026-01-06 add 0") == "ok 3"
    expect ask(across_both) == both_steps
  })
}

test "a picked day is scaled up for unknown time, as long as it's a heating day" {
  set_time_limit(120s)
  with_server(() => {
    turn_down_twice()
    expect ask("correct flow 2026-01-06T00:00 2026-01-06T02:00 drop") == "ok 1"
    expect ask(across_both)
      == "{both_steps}\nRestarts may be missed: 0.0 and 2.0 hours a day are unknown."
    expect ask("correct flow 2026-01-06T02:00 2026-01-06T03:00 drop") == "ok 2"
    expect ask(across_both) == "error: 2026-01-06 isn't a heating day"
  })
}

test "days that can't be compared get an error that says why, and the connection stays open" {
  set_time_limit(120s)
  refused: List<(Str, Str)> = [
    ("2026-01-05 2026-01-03", "the settings changed on 2026-01-03"),
    ("2026-01-02 2026-01-08", "2026-01-08 isn't a heating day"),
    ("2026-01-03 2025-12-31", "2025-12-31 isn't a heating day"),
    ("2026-01-02 2026-01-02", "pick two different days"),
    ("2026-01-02", "those aren't this command's arguments, so try help"),
    ("2026-01-02 2026-01-04 2026-01-06", "those aren't this command's arguments, so try help"),
    ("2026-01-02 2026-02-30", "write a date as 2027-01-31, today or yesterday"),
    ("2026-01-02 2027-01-16", "that day hasn't come yet"),
  ]

  with_server(() => {
    turn_down_twice()
    for (dates, reason) in refused {
      reply = write_bytes("owner", "compare {dates}\n", 10s)
      expect reply.bytes() == "error: {reason}\n\n" and not reply.is_closed()
    }

    expect ask(across_both) == both_steps
  })
}

test "picked days aren't compared across different weather, going by the corrected readings" {
  set_time_limit(120s)
  command: Str = "compare 2027-01-08 2027-01-10"
  with_server(() => {
    send_day(8, 5, winter_day(3))
    send_day(10, 7, winter_day(3))
    expect ask(command) == "error: those days were 2.00 °C apart outdoors, and the limit is 1.00 °C"

    expect ask("note 2027-01-09 lower") == "ok"
    expect ask("correct outdoor 2027-01-10 onward add -0.99") == "ok 1"
    expect ask(command) == "error: those days were 1.01 °C apart outdoors, and the limit is 1.00 °C"
    expect ask("correct outdoor 2027-01-08 2027-01-08 add 0.01") == "ok 2"
    expect line_of(ask(command), "outdoors °C") == "5.0 6.0"
  })
}

test "today can't be picked until it's over" {
  set_time_limit(120s)
  with_server(() => {
    move_clock(11h)
    for day in [14, 15] { send_day(day, 5, [(:heating, 23 * 60)]) }
    expect ask("compare today yesterday") == "error: 2027-01-15 isn't a heating day"
    expect ask("note today lower") == "ok"
    expect ask("compare today yesterday") == "error: the settings changed on 2027-01-15"
    expect ask("forget today") == "ok"

    move_clock(1h)
    expect after_table(ask("compare yesterday 2027-01-14")) == [
      "The COP stayed the same.",
      "Restarts may be missed: 1.0 and 1.0 hours a day are unknown.",
    ]
  })
}

test "a correction that arrives during a comparison changes both picked days, or neither" {
  set_time_limit(120s)
  command: Str = "compare 2027-01-08 2027-01-09"
  with_server(() => {
    for day in [8, 9] { send_day(day, 5, [(:heating, 24 * 60)]) }
    as_sent = ask(command)
    commands = [command, "correct flow 2027-01-08T23:00 2027-01-09T01:00 times 2"]
    replies = simulate(only: [], () => tasks.map_index(2, i => ask(commands[i], "{i}")))

    as_corrected = ask(command)
    expect line_of(as_sent, "COP for the rooms") == "3.45 3.45"
    expect line_of(as_corrected, "COP for the rooms") == "3.59 3.59"
    expect replies[0] == as_sent or replies[0] == as_corrected
  })
}

// ## The warning about missed restarts

// The compressor rests for each hour's last five minutes. From the eighth, the flow meter is silent
// then.
fn with_silent_rests(at: Int) -> Values {
  if at % 3600 < 55 * 60 { return Values { outdoor: weather(at) } }
  flow: F64? = if at < january(8) { 0.0 } else { none }
  Values { flow, electricity: 15.0, outdoor: weather(at) }
}

test "a comparison says that a sensor that's silent at rest may hide restarts" {
  set_time_limit(240s)
  with_server(() => {
    steady_house.send(january(1), january(14), at => with_silent_rests(at), seconds_apart: 20)
    expect ask("note 2026-01-07 nothing") == "ok"
    reply = ask("compare", timeout: 1m)  // The simulated disk is slow to read this much.
    expect line_of(reply, "needless restarts a day") == "23.8 0.2"
    expect line_of(reply, "COP for the rooms") == "3.00 3.09"
    expect after_table(reply) == [
      "It helped. The COP rose in 6 pairs, and fell in 0.",
      "Restarts may be missed: 0.0 and 1.3 hours a day are unknown.",
    ]
  })
}

test "it says so from 1,800 unknown seconds a day, and before any warning about a correction" {
  set_time_limit(120s)
  picked: Str = "compare 2026-01-02 2026-01-10"
  missed: Str = "Restarts may be missed: 0.0 and 0.5 hours a day are unknown."
  with_server(() => {
    steady_house.send(january(1), january(14), at => Values { outdoor: weather(at) })
    expect ask("note 2026-01-07 nothing") == "ok"
    expect ask("correct flow 2026-01-10T00:00 2026-01-10T00:30 drop") == "ok 1"
    expect after_table(ask(picked)) == ["The COP stayed the same."]

    expect ask("correct flow 2026-01-10T00:30 2026-01-10T00:31 drop") == "ok 2"
    expect after_table(ask(picked)) == ["The COP stayed the same.", missed]
    all_days = ask("compare")
    expect all_days.contains("\n6 pairs of similar days ") and not all_days.contains("Restarts")

    expect ask("correct electricity 2026-01-10 onward times 1.1") == "ok 3"
    expect after_table(ask(picked))
      == ["The COP fell by 0.27.", missed, "Correction 3 covers only part of these days."]
  })
}

test "it has the earlier day's unknown time first, and rounds 0.75 and 0.25 hours up" {
  set_time_limit(120s)
  with_server(() => {
    steady_house.send(january(1), january(3), at => Values { outdoor: flickering_weather(at) })
    expect ask("correct flow 2026-01-01T06:00 2026-01-01T06:46 drop") == "ok 1"
    expect ask("correct flow 2026-01-02T06:00 2026-01-02T06:16 drop") == "ok 2"
    expect ask("compare 2026-01-02 2026-01-01")
      .ends_with("\nRestarts may be missed: 0.8 and 0.3 hours a day are unknown.")
  })
}

// ## The warnings about corrections

test "a comparison says which corrections cover only part of its days" {
  set_time_limit(120s)
  with_server(() => {
    steady_house.send(january(1), january(12), at => Values {
      return_pipe: 35.5,
      outdoor: weather(at),
    })

    expect ask("note 2026-01-06 nothing") == "ok"
    expect ask("correct return_pipe 2026-01-07 onward add -0.5") == "ok 1"
    partial = ask("compare")
    expect line_of(partial, "COP for the rooms") == "2.70 3.00"
    expect partial.lines().last_items(2) == [
      "It helped. The COP rose in 5 pairs, and fell in 0.",
      "Correction 1 covers only part of these days.",
    ]

    expect ask("uncorrect 1") == "ok"
    expect ask("correct return_pipe 2026-01-01 onward add -0.5") == "ok 2"
    whole = ask("compare")
    expect line_of(whole, "COP for the rooms") == "3.00 3.00"
    expect whole.ends_with("\nNo clear difference. The COP rose in 0 pairs, and fell in 0.")
  })
}

test "each comparison has its own warnings, in order of number, whatever its verdict" {
  set_time_limit(120s)
  with_server(() => {
    for day in [8, 10, 12] { send_day(day, 5, winter_day(3)) }
    for date in ["2027-01-09", "2027-01-11", "2027-01-13"] { expect ask("note {date} x") == "ok" }
    expect ask("correct outdoor 2027-01-10 onward add 0.5") == "ok 1"
    expect ask("correct flow 2027-01-08 2027-01-10T12:00 times 1.1") == "ok 2"
    expect ask("compare").lines().filter(line => not line.contains("  ")) == [
      "Too early to tell: it takes 5 pairs.",
      "Correction 1 covers only part of these days.",
      "Correction 2 covers only part of these days.",
      "Too early to tell: it takes 5 pairs.",
      "Correction 2 covers only part of these days.",
      "No heating days before and after it had similar weather.",
    ]
  })
}
