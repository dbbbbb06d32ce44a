// These tests run the real main on a simulated network, disk and clock.
import tasks
import server/scenarios {
  checkpoint, send_sigterm, set_disk_fault, start, udp_connect_to, move_clock, wait, write_bytes,
}
import ./house
import ./scenes/client { after_table, ask, line_of, noon, restart, send, token }
import ./scenes/steady_house { Values, january, one_am, three_am, two_am, weather }
import ./sensors { Reading, Sensor }

with scenarios

// The scenario begins at `noon`.
fn with_server(scenario: fn()) {
  settings = ["--sensors", "127.0.0.1:8091", "--port", "8090", "SENSOR_TOKEN=a-token-for-the-tests"]
  scenarios.run(main, settings: settings, () => {
    move_clock(Duration.from_ms(noon * 1000 - checkpoint().at))
    scenario()
  })
}

fn lines_for(start: Int, plan: [(house.Activity, Int)]) -> List<Text> {
  house.readings(start, plan).map(reading => line_for(reading))
}

fn line_for(reading: Reading) -> Text {
  "{reading.sensor.name} {reading.sample.value / 100} {reading.sample.at}"
}

// Sends a day of January 2027, with as few readings as leave no gap.
fn send_day(day: Int, outdoor: Int, plan: [(house.Activity, Int)]) {
  midnight = noon - 12 * 3600 + (day - 15) * 86_400
  readings = house.with_moving_weather(house.readings(midnight, plan, outdoor))
    .filter(reading => { reading.sample.at % reading.sensor.lifetime == 0 })

  for part in readings.chunks(2000) {
    expect send(part.map(reading => line_for(reading)).join("\n")) == "ok {part.size}"
  }
}

const morning: [(house.Activity, Int); 6] = [
  (:heating, 60),
  (:resting, 6),
  (:heating, 30),
  (:defrosting, 6),
  (:hot_water, 30),
  (:resting, 11),
]

// By hand: 3.45 kW × (1.5 + 0.5 - 0.1) h = 6.555 kWh of heat, for 2.303 kWh of electricity.
const morning_report: Str = """
  2027-01-15 to 2027-01-15
  mode          hours  heat kWh  electricity kWh
  room heating    1.5      5.18             1.50
  hot water       0.5      1.73             0.75
  defrost         0.1     -0.35             0.05
  standby         0.3      0.00             0.00
  all measured    2.4      6.56             2.30
  unknown         9.6
  COP: 2.85 overall, 3.11 for the rooms, 2.30 for hot water
  Starts: 1, of which 1 needless
  Mean °C: 5.0 outdoors, 45.0 to the radiators
  """

test "the report is the same before and after its hours are settled, and after a power failure" {
  with_server(() => {
    expect ask(each("report", "days")) == "There are no readings yet."
    expect send(lines_for(noon - 4 * 3600, morning).join("\n")) == "ok 858"
    expect ask("report") == morning_report

    wait(90s)
    expect ask("report today 2027-04-30") == morning_report

    restart()
    expect ask("report today", "later") == morning_report
  })
}

test "boards that send at once, as the hours are settled and the owner reads, lose nothing" {
  with_server(() => {
    parts = lines_for(noon - 4 * 3600, morning).chunks(300).map(lines => lines.join("\n"))
    expect send(parts[1]) == "ok 300"
    wait(Duration.from_ms((noon + 60) * 1000 - checkpoint().at))
    _ = simulate(only: [], () => tasks.map_index(4, i => {
      if i < parts.size { send(parts[i], "board-{i}") } else { ask("report") }
    }))

    expect ask("report") == morning_report
  })
}

// This is short enough to be run in many more orders.
test "a heat meter and an electricity meter that send at once are joined" {
  with_server(() => {
    at = noon - 120
    meters = [
      "flow 10 {at}\nsupply_pipe 45 {at}\nreturn_pipe 40 {at}\nradiator_pipe 45 {at}",
      "electricity 1000 {at}",
      "electricity 1000 {at}",
    ]

    replies = simulate(only: [], () => tasks.map_index(3, i => send(meters[i], "meter-{i}")))
    expect replies == ["ok 4", "ok 1", "ok 1"]
    expect line_of(ask("report"), "COP:") == "3.45 overall, 3.45 for the rooms, - for hot water"
  })
}

test "a new threshold changes the past, and shows in the status" {
  with_server(() => {
    expect send(lines_for(noon - 4 * 3600, morning).join("\n")) == "ok 858"
    wait(90s)
    expect ask("threshold 1200") == "ok"
    expect line_of(ask("report"), "room heating") == "0.0 0.00 0.00"
    expect ask("status").ends_with("The compressor counts as running from 1200 W.")
  })
}

test "the days on which the clocks change have 23 and 25 hours" {
  with_server(() => {
    expect line_of(ask("report 2026-03-29"), "unknown") == "23.0"
    expect line_of(ask("report 2026-10-25"), "unknown") == "25.0"
  })
}

test "a run across midnight is split between its days" {
  with_server(() => {
    expect send(lines_for(noon - 13 * 3600, [(:heating, 179)]).join("\n")) == "ok 1074"
    expect ask("days") == """
      date        unknown h  outdoor °C  heat kWh  electricity kWh   COP  starts  needless
      2027-01-14       23.0         5.0      3.45             1.00  3.45       0         0
      2027-01-15       10.0         5.0      6.90             2.00  3.45       0         0
      """
  })
}

test "there's no fit without heating days" {
  with_server(() => {
    expect ask("demand") == "No fit yet: it takes 5 heating days, and has 0."
  })
}

test "there's no comparison without a note, or without similar days" {
  with_server(() => {
    expect ask("compare") == "No settings change has been noted."
    expect ask("note yesterday lower") == "ok"
    expect ask("compare")
      == "== 2027-01-14  lower\nNo heating days before and after it had similar weather."
  })
}

// It has three starts, of which one is needless. After another such day, midnight adds a fourth.
fn winter_day(heating_hours: Int) -> List<(house.Activity, Int)> {
  [
    (:heating, 60),
    (:resting, 10),
    (:heating, (heating_hours - 1) * 60),
    (:resting, 10),
    (:defrosting, 60),
    (:resting, 40),
    (:hot_water, 120),
    (:resting, (20 - heating_hours) * 60),
  ]
}

// The first and last days are the most alike, but both changes lie between them. By hand, h hours
// of heating give the rooms 3.45 × (h - 1) kWh, for h + 0.5 + 0.01 × (21 - h) kWh.
test "each comparison stops at the other notes, and is about the rooms" {
  set_time_limit(120s)
  with_server(() => {
    send_day(8, 5, winter_day(3))
    send_day(10, 6, winter_day(11))
    send_day(12, 5, winter_day(19))
    expect ask("note 2027-01-11 second") == "ok"
    expect ask("note 2027-01-09 first") == "ok"
    expect ask("compare") == """
      == 2027-01-09  first
      1 pair of similar days   before  after
      outdoors °C                 5.0    6.0
      radiators °C               45.0   45.0
      heat kWh a day             6.90  34.50
      electricity kWh a day      3.68  11.60
      needless restarts a day     1.0    1.0
      COP for the rooms          1.88   2.97
      Too early to tell: it takes 5 pairs.
      == 2027-01-11  second
      1 pair of similar days   before  after
      outdoors °C                 6.0    5.0
      radiators °C               45.0   45.0
      heat kWh a day            34.50  62.10
      electricity kWh a day     11.60  19.52
      needless restarts a day     1.0    1.0
      COP for the rooms          2.97   3.18
      Too early to tell: it takes 5 pairs.
      """
  })
}

test "a comparison reaches back to earlier winters" {
  set_time_limit(120s)
  with_server(() => {
    for day in [8 - 2 * 365, 12] { send_day(day, 5, winter_day(3)) }
    expect ask("note 2026-07-01 new radiators") == "ok"
    expect ask("compare").contains("1 pair of similar days")
  })
}

test "a period has its first and last days, and no others" {
  set_time_limit(120s)
  with_server(() => {
    for day in 8..=11 { send_day(day, 5, winter_day(day)) }
    period = "2027-01-09 2027-01-10"
    expect ask("demand") == "No fit yet: it takes 5 heating days, and has 4."
    expect ask("demand {period}") == "No fit yet: it takes 5 heating days, and has 2."
    expect line_of(ask("report {period}"), "room heating") == "19.0 65.55 19.00"
    expect ask("days {period}") == """
      date        unknown h  outdoor °C  heat kWh  electricity kWh   COP  starts  needless
      2027-01-09        0.0         5.0     34.50            12.62  2.73       4         1
      2027-01-10        0.0         5.0     37.95            13.61  2.79       4         1
      """
  })
}

test "today isn't a heating day until it's over" {
  with_server(() => {
    move_clock(11h)
    send_day(15, 5, [(:heating, 23 * 60)])
    expect ask("demand") == "No fit yet: it takes 5 heating days, and has 0."
    move_clock(1h)
    expect ask("demand") == "No fit yet: it takes 5 heating days, and has 1."
  })
}

test "the status shows each sensor's newest reading, and whether it has gone silent" {
  with_server(() => {
    expect send("flow 14.5\noutdoor -3.2 {noon - 600}\nsupply_pipe 85")
      == "ok 2 refused 1 line 3 out_of_range"
    expect send("flow 9 {noon - 5}\nflow 7 {noon}") == "ok 1 refused 1 line 2 conflict"
    expect line_of(ask("status"), "flow") == "14.50 L/min 2027-01-15 12:00:00 ok"

    wait(2m)
    status = ask("status")
    expect line_of(status, "flow") == "14.50 L/min 2027-01-15 12:00:00 silent"
    expect line_of(status, "outdoor") == "-3.20 °C 2027-01-15 11:50:00 ok"
    expect line_of(status, "supply_pipe") == "- °C never heard from"
  })
}

test "every line that a reply counts is saved, however many others are refused" {
  with_server(() => {
    refused = "flow -1\n".repeat(each(0, 1, 100))
    reply = send(Sensor.all.map(sensor => "{refused}{sensor.name} 7\n").join(""))
    expect reply.words().list()[..2] == ["ok", "6"]
    status = ask("status")
    for sensor in Sensor.all { expect line_of(status, sensor.name).starts_with("7.00") }
  })
}

test "a datagram without the token isn't saved or answered" {
  with_server(() => {
    udp_connect_to("stranger", 8091)
    for prefix in ["", " ", "a-token ", "a-token-for-the-tests2 "] {
      expect write_bytes("stranger", "{prefix}flow 1", 1s).bytes().is_empty()
    }

    expect write_bytes("stranger", [0xff, 0, 1], 1s).bytes().is_empty()
    expect line_of(ask("status"), "flow") == "- L/min never heard from"
  })
}

test "a sensor is told to retry while the disk is full" {
  with_server(() => {
    set_disk_fault(:full)
    expect send("flow 1") == "retry"
    expect line_of(ask("status"), "flow") == "- L/min never heard from"

    set_disk_fault(:ok)
    wait(1m)
    expect send("flow 1") == "ok 1"
  })
}

test "whatever fails, a confirmed reading and a confirmed note are kept" {
  with_server(() => {
    (to_sensor, to_owner) = simulate(() => (send("flow 12 {noon}"), ask("note 2027-01-01 lower")))
    if to_sensor == "ok 1" {
      expect line_of(ask("status", "later"), "flow").starts_with("12.00")
    }

    if to_owner == "ok" { expect ask("notes", "later") == "2027-01-01  lower" }
  })
}

// The repeat changes nothing, so it has no write of its own to wait for.
test "a repeated reading isn't confirmed while its first copy still waits for the disk" {
  with_server(() => {
    set_disk_fault(:slow(5s))
    for board in ["first", "repeat"] {
      udp_connect_to(board, 8091)
      expect write_bytes(board, "{token} flow 12 {noon}", 1s).bytes().is_empty()
    }

    expect write_bytes("repeat", "", 30s).bytes() == "ok 1\n"
    restart()
    expect line_of(ask("status"), "flow").starts_with("12.00")
  })
}

test "notes are listed by date, survive a power failure and aren't overwritten" {
  with_server(() => {
    expect ask("notes") == "No settings change has been noted."
    expect ask("note 2020-02-01 down to 40") == "ok"
    for _ in 0..2 { expect ask("note 2020-01-01 down to 45") == "ok" }
    expect ask("note 2020-01-01 up") == "error: 2020-01-01 has another note, so forget that first"
    expect ask("note 2020-03-01 a slip") == "ok"
    expect ask("forget 2020-03-01") == "ok"
    expect ask("forget 2020-03-01") == "error: 2020-03-01 has no note"

    restart()
    expect ask("notes", "later") == "2020-01-01  down to 45\n2020-02-01  down to 40"
  })
}

test "of two notes for one day that arrive at once, the confirmed one is kept" {
  with_server(() => {
    replies = simulate(only: [], () => tasks.map_index(2, i => ask("note 2020-01-01 {i}", "{i}")))
    expect replies.count(reply => reply == "ok") == 1
    expect replies.find("ok") is some(winner) and ask("notes") == "2020-01-01  {winner}"
  })
}

test "a slip in a command leaves the connection open, and another protocol closes it" {
  with_server(() => {
    expect ask("forget it") == "error: write a date as 2027-01-31, today or yesterday"
    reply = write_bytes("owner", "HELO\nnote today x\n", 1s)
    expect reply.bytes() == "error: that isn't a command, so try help\n\n"
    expect reply.is_closed()
    expect ask("notes", "later") == "No settings change has been noted."
  })
}

test "a line of over 4,096 bytes closes the connection, and isn't run" {
  with_server(() => {
    expect write_bytes("long", "note today ".pad_end(4097, 'x') + "\n", 1s).is_closed()
    expect ask("note today ".pad_end(4096, 'y')) == "ok"
  })
}

test "a shutdown doesn't wait for an idle owner" {
  with_server(() => {
    expect ask("help").contains("forget DATE")
    since = checkpoint()
    send_sigterm()
    expect since.exit_codes() == [0] and checkpoint().at - since.at < 1000
  })
}

// Whether the server starts with this token, and its reply to a reading that carries it.
fn try_token(chosen: Str) -> (Bool, Text) {
  since = checkpoint()
  start(["SENSOR_TOKEN={chosen}"])
  udp_connect_to("board", 8091)
  reply = write_bytes("board", "{chosen} flow 1", 1s).bytes().utf8_lossy()
  (since.output().contains("ready"), reply)
}

test "the server doesn't start with a token that has a space in it" {
  with_server(() => {
    send_sigterm()
    since = checkpoint()
    expect try_token("warm radiators in winter") == (false, "")
    expect since.exit_codes() == [2]
    expect since.was_logged("SENSOR_TOKEN") and not since.was_logged("radiators")
  })
}

test "whatever character is in the token, a server that starts takes its readings" {
  set_time_limit(120s)
  with_server(() => {
    for character in List.filled_by(127, code => Char(u8(code + 1))) + ['é', '\u{a0}', '\u{2028}'] {
      since = checkpoint()
      (has_started, reply) = try_token("first-half{character}second-half")
      expect has_started == (reply == "ok 1\n")
      expect has_started != since.exit_codes().has(2)
      if character is '!'..='~' { expect has_started }
    }
  })
}

// ## A meter that says 0 W

fn stuck_from_two(at: Int) -> Values {
  if at < two_am { Values {} } else { Values { electricity: 0.0 } }
}

const stuck_report: Str = """
  2026-01-15 to 2026-01-15
  mode          hours  heat kWh  electricity kWh
  room heating    1.0      4.14             1.38
  hot water       0.0      0.00             0.00
  defrost         0.0      0.00             0.00
  standby         0.1      0.21             0.00
  all measured    1.1      4.35             1.38
  unknown        23.0
  COP: 3.15 overall, 3.15 for the rooms, - for hot water
  Starts: 0, of which 0 needless
  Mean °C: - outdoors, 40.0 to the radiators
  """

test "a meter that sticks at 0 W counts for three minutes, and still shows in the status" {
  with_server(() => {
    steady_house.send(one_am, three_am, at => stuck_from_two(at))
    expect ask("report 2026-01-15") == stuck_report
    expect line_of(ask("status"), "electricity") == "0.00 W 2026-01-15 02:59:00 silent"
  })
}

test "0 W is believed while the water carries under 1,000 W" {
  with_server(() => {
    steady_house.send(one_am, three_am, _ => Values {
      flow: 10.0,
      return_pipe: 38.56,
      electricity: 0.0,
    })

    expect line_of(ask("report 2026-01-15"), "standby") == "2.0 2.00 0.00"
  })
}

test "0 W isn't believed while the water carries 1,000 W, in either direction" {
  return_pipe = each(38.55, 41.45)
  with_server(() => {
    steady_house.send(one_am, three_am, _ => Values { flow: 10.0, return_pipe, electricity: 0.0 })
    expect line_of(ask("report 2026-01-15"), "unknown") == "24.0"
  })
}

test "a meter that really shows 0 W at rest is believed" {
  with_server(() => {
    steady_house.send(one_am, three_am, at => {
      minute = (at - one_am) / 60 % 15
      Values {
        flow: if minute < 12 { 12.0 } else { 0.0 },
        electricity: if minute < 10 { 1380.0 } else { 0.0 },
      }
    })

    report = ask("report 2026-01-15")
    expect line_of(report, "Starts:") == "7, of which 7 needless"
    expect line_of(report, "COP:") == "3.60 overall, 3.60 for the rooms, - for hot water"
  })
}

test "a late reading above 0 W has a later zero believed, in an hour that was settled" {
  late = two_am - 60
  with_server(() => {
    steady_house.send(one_am, three_am, at => {
      if at == late { Values { electricity: none } } else { stuck_from_two(at) }
    })

    expect line_of(ask("report 2026-01-15"), "COP:").starts_with("3.10 overall")

    wait(3m)
    restart()
    expect send("electricity 1380 {late}", "meter") == "ok 1"
    expect ask("report 2026-01-15", "later") == stuck_report
  })
}

// ## Two values for one second

test "a different value for a second is refused, also after a restart, and the same one isn't" {
  with_server(() => {
    expect send("electricity 1.38 {one_am}") == "ok 1"
    expect send("electricity 1380 {one_am}") == "ok 0 refused 1 line 1 conflict"

    restart()
    expect send("electricity 1380 {one_am}") == "ok 0 refused 1 line 1 conflict"
    expect send("electricity 1.381 {one_am}") == "ok 1"
    expect line_of(ask("status"), "electricity").starts_with("1.38 W")
  })
}

test "a conflict within a datagram is refused alone, however often it's sent" {
  lines = """
    flow 12 1768435200
    flow 13 1768435200
    flow 999 1768435260
    flow 12 1768435200
    outdoor 4 1768435200
    """

  with_server(() => {
    for _ in 0..2 { expect send(lines) == "ok 3 refused 2 line 2 conflict" }
    status = ask("status")
    expect line_of(status, "flow").starts_with("12.00")
    expect line_of(status, "outdoor").starts_with("4.00")
  })
}

test "readings without a time conflict only if they arrive in the same second" {
  with_server(() => {
    expect send("flow 1\nflow 2") == "ok 1 refused 1 line 2 conflict"
    expect send("flow 2") == "ok 0 refused 1 line 1 conflict"
    wait(1s)
    expect send("flow 2") == "ok 1"
  })
}

// There are few of each, so that lines often meet. A value of -1 is out of range.
type Meter = Sensor where it is :flow | :electricity
type Offset = Int where 0 <= it <= 1
type Value = Int where -1 <= it <= 1

test "a reply counts just the lines whose value is the one that's kept" (
  datagrams: [[(Meter, Offset, Value); 4]; 3],
) {
  set_time_limit(120s)
  with_server(() => {
    var kept = Map<(Sensor, Int), Int>()
    for lines in datagrams {
      var refused = List<Text>()
      for index, (sensor, offset, value) in lines {
        if value < 0 {
          refused.push("line {index + 1} out_of_range")
        } else if kept.get_or_insert((sensor, offset), value) != value {
          refused.push("line {index + 1} conflict")
        }
      }

      sent = lines.map(((sensor, offset, value)) => "{sensor.name} {value} {one_am + offset}")
      ending = refused.first().map(first => " refused {refused.size} {first}") else ""
      expect send(sent.join("\n")) == "ok {lines.size - refused.size}{ending}"
    }

    status = ask("status")
    for sensor in Sensor.all {
      latest = (kept.get((sensor, 1)) else kept.get((sensor, 0))) else continue
      expect line_of(status, sensor.name).starts_with("{latest}.00")
    }
  })
}

test "of two values for one second that arrive at once, the confirmed one is kept" {
  with_server(() => {
    replies = simulate(only: [], () => tasks.map_index(2, i => send("flow {i} {noon}", "{i}")))
    expect replies.sorted() == ["ok 0 refused 1 line 1 conflict", "ok 1"]
    expect replies.find("ok 1") is some(winner)
      and line_of(ask("status"), "flow").starts_with("{winner}.00")
  })
}

test "whatever fails, the value that's confirmed for a second is the one that's kept" {
  with_server(() => {
    replies = simulate(() => [send("flow 0 {noon}", "first"), send("flow 1 {noon}", "second")])
    saved = line_of(ask("status", "later"), "flow")
    for value, reply in replies {
      if reply == "ok 1" { expect saved.starts_with("{value}.00") }
      if reply.ends_with("conflict") { expect saved.starts_with("{1 - value}.00") }
    }
  })
}

// ## Corrections

test "corrections are numbered, listed, and refused if they overlap or are wrong" {
  with_server(() => {
    expect ask("corrections") == "There are no corrections."
    expect ask("correct flow 2026-01-15 2026-01-15 times 0.9") == "ok 1"
    expect ask("correct flow 2026-01-15T00:00 2026-01-16T00:00 times 0.90") == "ok 1"
    expect ask("correct flow 2026-01-15T23:59 onward times 2")
      == "error: that overlaps correction 1"
    expect ask("correct flow 2026-01-16 onward times 2") == "ok 2"
    expect ask("correct flow 2026-01-15T12:00 2026-01-16 drop") == "ok 3"
    expect ask("correct outdoor 2026-01-15 onward add -1.5") == "ok 4"

    expect ask("correct electricity 2026-01-15 onward add 10")
      == "error: add is for the thermometers, and times is for flow and electricity"
    expect ask("correct supply_pipe 2026-01-15 onward add 0.125")
      == "error: add takes degrees from -20 to 20, with two decimals at most"
    expect ask("correct flow 2026-01-15T01:00 2026-01-15T01:00 drop")
      == "error: the span is empty, since it doesn't end after it begins"
    expect ask("correct flow 2026-03-29T02:30 onward drop") == "error: the clock skips that minute"
    expect ask("calibrate 2026-01-15 2026-01-17") == "error: calibrate takes 48 hours at most"

    listed = ask("corrections")
    expect listed == """
      1 flow 2026-01-15T00:00 2026-01-16T00:00 times 0.900
      2 flow 2026-01-16T00:00 onward times 2.000
      3 flow 2026-01-15T12:00 2026-01-17T00:00 drop
      4 outdoor 2026-01-15T00:00 onward add -1.50
      """
    for line in listed.lines() { expect ask("correct {line[2..]}") == "ok {line[..1]}" }
  })
}

test "a thermometer's offset is corrected at once and for good, and can be undone" {
  correction: Str = "correct return_pipe 2026-01-15 onward add -0.5"
  with_server(() => {
    steady_house.send(one_am, three_am, _ => Values { return_pipe: 35.5 })
    as_sent = ask("report 2026-01-15")
    expect line_of(as_sent, "COP:").starts_with("2.70 overall")

    wait(3m)
    expect ask(correction) == "ok 1"
    as_corrected = ask("report 2026-01-15")
    expect line_of(as_corrected, "COP:").starts_with("3.00 overall")
    restart()
    expect ask("report 2026-01-15", "later") == as_corrected

    expect line_of(ask("status", "later"), "return_pipe").starts_with("35.50")
    expect send("return_pipe 35.5 1768435200") == "ok 1"
    expect send("return_pipe 35 1768435200") == "ok 0 refused 1 line 1 conflict"

    wait(3m)
    expect ask("uncorrect 1", "later") == "ok"
    expect ask("report 2026-01-15", "later") == as_sent
    expect ask("uncorrect 1", "later") == "error: there is no correction 1"
    restart()
    expect ask(correction, "last") == "ok 2"
  })
}

fn in_kw_until_two(at: Int) -> Values {
  if at < two_am { Values { electricity: 1.38 } } else { Values {} }
}

test "a log in kW is mended by a correction that came before it" {
  with_server(() => {
    expect ask("correct electricity 2026-01-15T01:00 2026-01-15T02:00 times 1000") == "ok 1"
    steady_house.send(one_am, three_am, at => in_kw_until_two(at))
    report = ask("report 2026-01-15")
    expect line_of(report, "all measured") == "2.0 8.35 2.78"
    expect line_of(report, "Starts:") == "0, of which 0 needless"
  })
}

test "a log in °F can't be mended, and its dropped span can't be refilled" {
  with_server(() => {
    expect send("outdoor 41 {one_am}") == "ok 1"
    for mend in ["add -36", "times 0.122"] {
      expect ask("correct outdoor 2026-01-15 2026-01-15 {mend}").starts_with("error:")
    }

    expect ask("correct outdoor 2026-01-15 2026-01-15 drop") == "ok 1"
    expect send("outdoor 5 {one_am}\noutdoor 5 {one_am + 1}") == "ok 1 refused 1 line 1 conflict"
    expect ask("report") == "There are no readings yet."
  })
}

test "readings that a correction takes out of range count as never sent" {
  with_server(() => {
    expect ask("correct electricity 2026-01-15T01:00 2026-01-15 times 1000") == "ok 1"
    steady_house.send(one_am, three_am, at => in_kw_until_two(at))
    expect line_of(ask("report 2026-01-15"), "all measured") == "1.0 4.21 1.40"
  })
}

test "a dropped reading above 0 W no longer has a later zero believed" {
  with_server(() => {
    steady_house.send(one_am, three_am, at => stuck_from_two(at))
    wait(3m)
    expect line_of(ask("report 2026-01-15"), "COP:").starts_with("3.15 overall")
    expect ask("correct electricity 2026-01-15T01:59 2026-01-15T02:00 drop") == "ok 1"
    expect line_of(ask("report 2026-01-15"), "COP:").starts_with("3.10 overall")
  })
}

test "a corrected pipe turns hot water into room heating" {
  with_server(() => {
    steady_house.send(one_am, three_am, _ => Values { radiator_pipe: 36.0 })
    expect line_of(ask("report 2026-01-15"), "hot water") == "2.0 8.35 2.78"
    expect ask("correct radiator_pipe 2026-01-15T02:00 onward add 1") == "ok 1"
    report = ask("report 2026-01-15")
    expect line_of(report, "hot water") == "1.0 4.14 1.38"
    expect line_of(report, "room heating") == "1.0 4.21 1.40"
    expect line_of(report, "Mean °C:") == "- outdoors, 37.0 to the radiators"
  })
}

test "a corrected flow is rounded before its heat is worked out" {
  with_server(() => {
    steady_house.send(one_am, three_am, _ => Values { flow: 12.35 })
    expect line_of(ask("report 2026-01-15"), "all measured") == "2.0 8.59 2.78"
    expect ask("correct flow 2026-01-15 2026-01-15 times 0.9") == "ok 1"
    expect line_of(ask("report 2026-01-15"), "all measured") == "2.0 7.74 2.78"
  })
}

test "a dropped reading doesn't start the notebook, and still shows in the status" {
  with_server(() => {
    expect send("flow 1 {one_am}") == "ok 1"
    expect ask("correct flow 2026-01-15 2026-01-15 drop") == "ok 1"
    expect ask(each("report", "days")) == "There are no readings yet."
    expect line_of(ask("status"), "flow").starts_with("1.00")

    expect send(lines_for(noon - 4 * 3600, morning).join("\n")) == "ok 858"
    expect ask("report") == morning_report
    expect ask("uncorrect 1") == "ok"
    expect ask("report").starts_with("2026-01-15 to 2027-01-15")
  })
}

test "of overlapping corrections that arrive at once, the confirmed one is kept" {
  with_server(() => {
    replies = simulate(only: [], () => {
      tasks.map_index(2, i => ask("correct flow 2026-01-15 onward times {i + 2}", "{i}"))
    })

    expect replies.sorted() == ["error: that overlaps correction 1", "ok 1"]
    expect replies.find("ok 1") is some(winner)
      and ask("corrections") == "1 flow 2026-01-15T00:00 onward times {winner + 2}.000"
  })
}

test "a reading, a correction and a removal that arrive as the hours are settled all count" {
  with_server(() => {
    at = noon - 3600
    expect send("flow 10 {at}\nsupply_pipe 45 {at}\nreturn_pipe 40 {at}\nradiator_pipe 45 {at}")
      == "ok 4"
    expect ask("correct flow today onward drop") == "ok 1"
    wait(Duration.from_ms((noon + 60) * 1000 - checkpoint().at))
    replies = simulate(only: [], () => tasks.map_index(3, i => match i {
      0 => send("electricity 1 {at}", "meter")
      1 => ask("correct electricity today onward times 1000", "first")
      else => ask("uncorrect 1", "second")
    }))

    expect replies == ["ok 1", "ok 2", "ok"]
    expect line_of(ask("report"), "COP:").starts_with("3.45 overall")
  })
}

test "whatever fails, a confirmed correction is kept, and a confirmed removal stays" {
  with_server(() => {
    expect ask("correct flow today onward drop") == "ok 1"
    (made, removed) = simulate(() => {
      (ask("correct outdoor today onward add 1", "first"), ask("uncorrect 1", "second"))
    })

    listed = ask("corrections", "later")
    if made.starts_with("ok") {
      expect made == "ok 2" and listed.ends_with("2 outdoor 2027-01-15T00:00 onward add 1.00")
    }

    if removed == "ok" { expect not listed.contains("flow") }
  })
}

test "a repeated correction isn't confirmed while its first copy still waits for the disk" {
  with_server(() => {
    set_disk_fault(:slow(5s))
    for owner in ["first", "repeat"] {
      expect write_bytes(owner, "correct flow today onward drop\n", 1s).bytes().is_empty()
    }

    expect write_bytes("repeat", "", 30s).bytes() == "ok 1\n\n"
    restart()
    expect ask("corrections") == "1 flow 2027-01-15T00:00 onward drop"
  })
}

test "a comparison says which corrections cover only part of its days" {
  set_time_limit(120s)
  with_server(() => {
    steady_house.send(january(1), january(12), at => Values {
      return_pipe: 35.5,
      outdoor: weather(at),
    })

    expect ask("note 2026-01-06 nothing") == "ok"
    expect ask("correct return_pipe 2026-01-07 onward add -0.5") == "ok 1"
    partial = ask("compare")
    expect line_of(partial, "COP for the rooms") == "2.70 3.00"
    expect partial.lines().last_items(2) == [
      "It helped. The COP rose in 5 pairs, and fell in 0.",
      "Correction 1 covers only part of these days.",
    ]

    expect ask("uncorrect 1") == "ok"
    expect ask("correct return_pipe 2026-01-01 onward add -0.5") == "ok 2"
    whole = ask("compare")
    expect line_of(whole, "COP for the rooms") == "3.00 3.00"
    expect whole.ends_with("\nNo clear difference. The COP rose in 0 pairs, and fell in 0.")
  })
}

test "each comparison has its own warnings, in order of number, whatever its verdict" {
  set_time_limit(120s)
  with_server(() => {
    for day in [8, 10, 12] { send_day(day, 5, winter_day(3)) }
    for date in ["2027-01-09", "2027-01-11", "2027-01-13"] { expect ask("note {date} x") == "ok" }
    expect ask("correct outdoor 2027-01-10 onward add 0.5") == "ok 1"
    expect ask("correct flow 2027-01-08 2027-01-10T12:00 times 1.1") == "ok 2"
    expect ask("compare").lines().filter(line => not line.contains("  ")) == [
      "Too early to tell: it takes 5 pairs.",
      "Correction 1 covers only part of these days.",
      "Correction 2 covers only part of these days.",
      "Too early to tell: it takes 5 pairs.",
      "Correction 2 covers only part of these days.",
      "No heating days before and after it had similar weather.",
    ]
  })
}

test "every reply that sets days against each other warns of a correction that has only some" {
  set_time_limit(120s)
  commands: List<(Str, List<Int>)> = [
    ("demand", [8, 10, 12]),
    ("demand 2027-01-09 2027-01-13", [10, 12]),
    ("demand 2027-01-10 2027-01-11", [10]),
    ("demand 2027-01-11 2027-01-11", []),
    ("compare", [8, 10]),
    ("compare 2027-01-08 2027-01-12", [8, 12]),
  ]

  // Each is a day and an hour.
  edges = [(8, 0), (9, 0), (10, 12), (12, 0), (13, 0)]
  with_server(() => {
    for day in [8, 10, 12] { send_day(day, 5, winter_day(3)) }
    expect ask("note 2027-01-09 x") == "ok"
    for i, from in edges {
      for to in edges[i + 1..] {
        span = [from, to].map(((day, hour)) => "2027-01-{day.zero_pad(2)}T{hour.zero_pad(2)}:00")
        number = line_of(ask("correct flow {span.join(" ")} times 1"), "ok")
        for (command, days) in commands {
          is_partial = days.any(day => from < (day + 1, 0) and (day, 0) < to)
            and days.any(day => (day, 0) < from or to < (day + 1, 0))
          expect ask(command).ends_with("\nCorrection {number} covers only part of these days.")
            == is_partial
        }

        expect ask("uncorrect {number}") == "ok"
      }
    }
  })
}

// ## Finding the offset

const no_circulation: Str = "The water didn't circulate in standby for over ten minutes."

const circulating: Values = Values {
  supply_pipe: 25.0,
  return_pipe: 25.5,
  radiator_pipe: 24.75,
  electricity: 40.0,
}

test "calibrate shows how far the pipes disagree, after any corrections" {
  with_server(() => {
    steady_house.send(one_am, three_am, _ => circulating)
    expect ask("calibrate 2026-01-15T01:00 2026-01-15T01:30") == """
      Seconds counted: 1200
      return_pipe minus supply_pipe: 0.50 °C
      radiator_pipe minus supply_pipe: -0.25 °C
      """
    expect line_of(ask("calibrate 2026-01-15T01:20 2026-01-15T01:30"), "Seconds counted:") == "600"
    expect ask("calibrate 2026-01-15T01:00 2026-01-15T01:10") == no_circulation

    expect ask("correct return_pipe 2026-01-15 onward add -0.5") == "ok 1"
    expect ask("calibrate 2026-01-15 2026-01-15") == """
      Seconds counted: 6660
      return_pipe minus supply_pipe: 0.00 °C
      radiator_pipe minus supply_pipe: -0.25 °C
      """
  })
}

test "calibrate counts only the seconds that are past" {
  with_server(() => {
    expect send(lines_for(noon - 600, [(:coasting, 11)]).join("\n")) == "ok 66"
    expect ask(each("calibrate today today", "calibrate 2027-01-15T12:00 today")) == no_circulation
    wait(30s)
    expect line_of(ask("calibrate today today"), "Seconds counted:") == "30"
  })
}

test "help lists the commands for correcting a sensor" {
  with_server(() => {
    help = ask("help")
    for command in ["correct", "corrections", "uncorrect", "calibrate"] {
      expect help.contains("\n{command} ")
    }
  })
}

// ## Two days that the owner picks

// Fills the notebook with a week in which the radiators were turned down twice.
fn turn_down_twice() {
  steady_house.send(january(1), january(8), at => {
    (supply, watts) = if at < january(3) {
      (50.0, 1656.0)
    } else if at < january(5) {
      (45.0, 1500.0)
    } else {
      (40.0, 1380.0)
    }

    Values {
      supply_pipe: supply,
      return_pipe: supply - 5.0,
      radiator_pipe: supply,
      electricity: watts,
      outdoor: weather(at),
    }
  })

  expect ask("note 2026-01-03 down to 45") == "ok"
  expect ask("note 2026-01-05 down to 40") == "ok"
}

const across_both: Str = "compare 2026-01-02 2026-01-06"

const both_steps: Str = """
  day                      2026-01-02  2026-01-06
  outdoors °C                     5.0         5.0
  radiators °C                   50.0        40.0
  heat kWh a day                99.36       99.36
  electricity kWh a day         39.74       33.12
  needless restarts a day         0.0         0.0
  COP for the rooms              2.50        3.00
  The COP rose by 0.50.
  """

test "two picked days are compared in either order, with or without notes between them" {
  set_time_limit(120s)
  with_server(() => {
    turn_down_twice()
    commands = [across_both, "compare 2026-01-06 2026-01-02"]
    for command in commands { expect ask(command) == both_steps }
    for date in ["2026-01-03", "2026-01-05"] { expect ask("forget {date}") == "ok" }
    for command in commands { expect ask(command) == both_steps }
  })
}

test "picked days go by the corrections, and warn of one that covers only part of them" {
  set_time_limit(120s)
  with_server(() => {
    turn_down_twice()
    as_sent = ask("compare 2026-01-06 2026-01-07")
    expect line_of(as_sent, "COP for the rooms") == "3.00 3.00"
    expect after_table(as_sent) == ["The COP stayed the same."]

    expect ask("correct electricity 2026-01-07 onward times 1.1") == "ok 1"
    as_corrected = ask("compare 2026-01-06 2026-01-07")
    expect line_of(as_corrected, "electricity kWh a day") == "33.12 36.43"
    expect line_of(as_corrected, "COP for the rooms") == "3.00 2.73"
    expect after_table(as_corrected)
      == ["The COP fell by 0.27.", "Correction 1 covers only part of these days."]
    expect ask(across_both) == both_steps

    // One of these lies between the two days, and the other has all of both.
    expect ask("correct flow 2026-01-03 2026-01-05 times 2") == "ok 2"
    expect ask("correct outdoor 2026-01-02 2026-01-06 add 0") == "ok 3"
    expect ask(across_both) == both_steps
  })
}

test "a picked day is scaled up for unknown time, as long as it's a heating day" {
  set_time_limit(120s)
  with_server(() => {
    turn_down_twice()
    expect ask("correct flow 2026-01-06T00:00 2026-01-06T02:00 drop") == "ok 1"
    expect ask(across_both)
      == "{both_steps}\nRestarts may be missed: 0.0 and 2.0 hours a day are unknown."
    expect ask("correct flow 2026-01-06T02:00 2026-01-06T03:00 drop") == "ok 2"
    expect ask(across_both) == "error: 2026-01-06 isn't a heating day"
  })
}

test "days that can't be compared get an error that says why, and the connection stays open" {
  set_time_limit(120s)
  refused: List<(Str, Str)> = [
    ("2026-01-05 2026-01-03", "the settings changed on 2026-01-03"),
    ("2026-01-02 2026-01-08", "2026-01-08 isn't a heating day"),
    ("2026-01-03 2025-12-31", "2025-12-31 isn't a heating day"),
    ("2026-01-02 2026-01-02", "pick two different days"),
    ("2026-01-02", "those aren't this command's arguments, so try help"),
    ("2026-01-02 2026-01-04 2026-01-06", "those aren't this command's arguments, so try help"),
    ("2026-01-02 2026-02-30", "write a date as 2027-01-31, today or yesterday"),
    ("2026-01-02 2027-01-16", "that day hasn't come yet"),
  ]

  with_server(() => {
    turn_down_twice()
    for (dates, reason) in refused {
      reply = write_bytes("owner", "compare {dates}\n", 10s)
      expect reply.bytes() == "error: {reason}\n\n" and not reply.is_closed()
    }

    expect ask(across_both) == both_steps
  })
}

test "with no dates, each step is still compared alone" {
  set_time_limit(120s)
  with_server(() => {
    turn_down_twice()
    reply = ask("compare")
    sections = reply.split_text("\n== ").list()
    expect sections.map(section => line_of(section, "COP for the rooms"))
      == ["2.50 2.76", "2.76 3.00"]
    for section in sections {
      expect section.contains("\n1 pair of similar days ")
      expect section.ends_with("\nToo early to tell: it takes 5 pairs.")
    }
  })
}

test "picked days aren't compared across different weather, going by the corrected readings" {
  set_time_limit(120s)
  command: Str = "compare 2027-01-08 2027-01-10"
  with_server(() => {
    send_day(8, 5, winter_day(3))
    send_day(10, 7, winter_day(3))
    expect ask(command) == "error: those days were 2.00 °C apart outdoors, and the limit is 1.00 °C"

    expect ask("note 2027-01-09 lower") == "ok"
    expect ask("correct outdoor 2027-01-10 onward add -0.99") == "ok 1"
    expect ask(command) == "error: those days were 1.01 °C apart outdoors, and the limit is 1.00 °C"
    expect ask("correct outdoor 2027-01-08 2027-01-08 add 0.01") == "ok 2"
    expect line_of(ask(command), "outdoors °C") == "5.0 6.0"
  })
}

test "today can't be picked until it's over" {
  set_time_limit(120s)
  with_server(() => {
    move_clock(11h)
    for day in [14, 15] { send_day(day, 5, [(:heating, 23 * 60)]) }
    expect ask("compare today yesterday") == "error: 2027-01-15 isn't a heating day"
    expect ask("note today lower") == "ok"
    expect ask("compare today yesterday") == "error: the settings changed on 2027-01-15"
    expect ask("forget today") == "ok"

    move_clock(1h)
    expect after_table(ask("compare yesterday 2027-01-14")) == [
      "The COP stayed the same.",
      "Restarts may be missed: 1.0 and 1.0 hours a day are unknown.",
    ]
  })
}

test "a correction that arrives during a comparison changes both picked days, or neither" {
  set_time_limit(120s)
  command: Str = "compare 2027-01-08 2027-01-09"
  with_server(() => {
    for day in [8, 9] { send_day(day, 5, [(:heating, 24 * 60)]) }
    as_sent = ask(command)
    commands = [command, "correct flow 2027-01-08T23:00 2027-01-09T01:00 times 2"]
    replies = simulate(only: [], () => tasks.map_index(2, i => ask(commands[i], "{i}")))

    as_corrected = ask(command)
    expect line_of(as_sent, "COP for the rooms") == "3.45 3.45"
    expect line_of(as_corrected, "COP for the rooms") == "3.59 3.59"
    expect replies[0] == as_sent or replies[0] == as_corrected
  })
}

test "help shows how to compare two days" {
  with_server(() => { expect ask("help").contains("\ncompare DATE DATE ") })
}

// ## Thirteen days, with a note on the seventh

// The thermometer sticks on the eighth, as the weather turns milder.
fn with_stuck_thermometer(at: Int) -> Values {
  if at < january(8) { return Values { outdoor: weather(at) } }
  Values { return_pipe: 36.0, electricity: 946.0, outdoor: 5.0 }
}

fn expect_stuck_days_left_out() {
  expect ask("compare")
    == "== 2026-01-07  nothing\nNo heating days before and after it had similar weather."
  expect ask("compare 2026-01-02 2026-01-10") == "error: 2026-01-10 isn't a heating day"
  expect ask("demand 2026-01-06 2026-01-13") == "No fit yet: it takes 5 heating days, and has 2."

  report = ask("report 2026-01-10")
  expect line_of(report, "COP:").starts_with("3.50 overall")
  expect line_of(report, "Mean °C:").starts_with("5.0 outdoors")
}

test "a day whose outdoor temperature never moves isn't paired or fitted, and is still reported" {
  set_time_limit(120s)
  with_server(() => {
    steady_house.send(january(1), january(14), at => with_stuck_thermometer(at))
    expect ask("note 2026-01-07 nothing") == "ok"
    expect_stuck_days_left_out()

    wait(3m)
    expect send("outdoor 5.01 1768042830") == "ok 1"
    moved = ask("compare")
    expect moved.contains("\n1 pair of similar days ")
    expect line_of(moved, "COP for the rooms") == "3.00 3.50"
    expect moved.ends_with("\nToo early to tell: it takes 5 pairs.")

    wait(3m)
    expect ask("correct outdoor 2026-01-10T12:00 2026-01-10T12:01 drop") == "ok 1"
    expect_stuck_days_left_out()
  })
}

// The compressor rests for each hour's last five minutes. From the eighth, the flow meter is silent
// then.
fn with_silent_rests(at: Int) -> Values {
  if at % 3600 < 55 * 60 { return Values { outdoor: weather(at) } }
  flow: F64? = if at < january(8) { 0.0 } else { none }
  Values { flow, electricity: 15.0, outdoor: weather(at) }
}

test "a comparison says that a sensor that's silent at rest may hide restarts" {
  set_time_limit(240s)
  with_server(() => {
    steady_house.send(january(1), january(14), at => with_silent_rests(at), seconds_apart: 20)
    expect ask("note 2026-01-07 nothing") == "ok"
    reply = ask("compare", timeout: 1m)  // The simulated disk is slow to read this much.
    expect line_of(reply, "needless restarts a day") == "23.8 0.2"
    expect line_of(reply, "COP for the rooms") == "3.00 3.09"
    expect after_table(reply) == [
      "It helped. The COP rose in 6 pairs, and fell in 0.",
      "Restarts may be missed: 0.0 and 1.3 hours a day are unknown.",
    ]
  })
}

test "it says so from 1,800 unknown seconds a day, and before any warning about a correction" {
  set_time_limit(120s)
  picked: Str = "compare 2026-01-02 2026-01-10"
  missed: Str = "Restarts may be missed: 0.0 and 0.5 hours a day are unknown."
  with_server(() => {
    steady_house.send(january(1), january(14), at => Values { outdoor: weather(at) })
    expect ask("note 2026-01-07 nothing") == "ok"
    expect ask("correct flow 2026-01-10T00:00 2026-01-10T00:30 drop") == "ok 1"
    expect after_table(ask(picked)) == ["The COP stayed the same."]

    expect ask("correct flow 2026-01-10T00:30 2026-01-10T00:31 drop") == "ok 2"
    expect after_table(ask(picked)) == ["The COP stayed the same.", missed]
    all_days = ask("compare")
    expect all_days.contains("\n6 pairs of similar days ") and not all_days.contains("Restarts")

    expect ask("correct electricity 2026-01-10 onward times 1.1") == "ok 3"
    expect after_table(ask(picked))
      == ["The COP fell by 0.27.", missed, "Correction 3 covers only part of these days."]
  })
}

// Each day is a degree colder than the one before, and takes 207 W more.
fn growing_colder(at: Int) -> Values {
  days = F64((at - january(1)) / 86_400)
  Values { return_pipe: 38.5 - 0.25 * days, outdoor: weather(at, 10.0 - days) }
}

// Returns the heat loss in watts for each degree, the need in kW, and the lines after the fit.
fn fit_of(command: Str) -> (Text, Text, Text) {
  reply = ask(command)
  lines_of_fit = 5
  (
    line_of(reply, "Heat loss:").cut(' ').0,
    line_of(reply, "Needed at -10 °C:").cut(' ').0,
    reply.lines()[lines_of_fit..].join("\n"),
  )
}

test "demand says which corrections cover only part of its days, even if there's no fit" {
  set_time_limit(120s)
  warning: Str = "Correction 1 covers only part of these days."
  with_server(() => {
    steady_house.send(january(1), january(14), at => growing_colder(at))
    expect ask("note 2026-01-07 nothing") == "ok"
    expect fit_of("demand") == ("207", "5.4", "")

    expect ask("correct return_pipe 2026-01-07 onward add -0.5") == "ok 1"
    expect fit_of("demand") == ("255", "6.3", warning)
    expect fit_of("demand 2026-01-07 2026-01-13") == ("207", "5.8", "")
    expect ask("demand 2026-01-06 2026-01-07")
      == "No fit yet: it takes 5 heating days, and has 2.\n{warning}"

    expect ask("correct flow 2026-01-01 2026-01-06 drop") == "ok 2"
    expect ask("demand").starts_with("Fitted to 7 heating days")
    expect fit_of("demand") == ("207", "5.8", "")
  })
}

// ## A disk that stalls

// A reading without a time, which is sent 0.2 seconds into a second after `noon`.
data Untimed { second: Int, sensor: Sensor, value: F64 }

fn Untimed.line(self, value: F64) -> Text { "{@sensor.name} {value} {noon + @second}" }

// Each indoor sensor has a new value in each of these seconds.
fn every_second(seconds: Int) -> List<Untimed> {
  List.filled_by(5 * seconds, i => Untimed {
    second: i / 5,
    sensor: Sensor.all[i % 5],
    value: F64(1 + i / 5),
  })
}

// Each sync that begins within `stall` of `noon` takes that long. Returns the replies.
fn send_during_stall(stall: Duration, readings: [Untimed], padding: Str = "") -> List<Text> {
  set_disk_fault(:slow(stall))
  (replies, _) = tasks.all(
    () => tasks.map_index(readings.size, i => {
      Untimed { second, sensor, value } = readings[i]
      wait(Duration.from_ms((noon + second) * 1000 + 200 - checkpoint().at))
      send("{sensor.name} {value}{padding}", "sensor-{i}", timeout: stall + 1m)
    }),
    () => {
      wait(stall)
      set_disk_fault(:ok)
    },
  )

  replies
}

// A sensor's second has a reading just if a 0 is refused for it. So this fills the others with 0.
fn expect_just_these_saved(readings: [Untimed]) {
  count = readings.size
  expect send(readings.map(one => one.line(0.0)).join("\n")).starts_with("ok 0")
  expect send(readings.map(one => one.line(one.value)).join("\n")) == "ok {count}"

  var zeros = List<Text>()
  for at in noon..=checkpoint().at / 1000 {
    for sensor in Sensor.all { zeros.push("{sensor.name} 0 {at}") }
  }

  expect send(zeros.join("\n")).words().get(1) == "{zeros.size - count}"
}

test "while syncs take 20 seconds, each reading without a time gets the second in which it came" {
  readings = every_second(30) + [Untimed { second: 14, sensor: :outdoor, value: 4.5 }]
  with_server(() => {
    expect send_during_stall(20s, readings).filter(reply => reply != "ok 1") == []
    expect_just_these_saved(readings)
    wait(1s)
    expect send("flow 1") == "ok 1"
  })
}

type Stall = Int where 1 <= it <= 40
type Sending = Int where 0 <= it <= 20

// test/stall.py holds up the disk's other calls, which block the store's whole thread.
test "however long syncs take, readings without a time get the seconds in which they came" (
  stall: Stall,
  sending: Sending,
) {
  set_time_limit(120s)
  readings = every_second(sending) + [Untimed { second: stall - 1, sensor: :outdoor, value: 4.5 }]
  with_server(() => {
    expect send_during_stall(1s * stall, readings).filter(reply => reply != "ok 1") == []
    expect_just_these_saved(readings)
  })
}

const filler: Text = " ".repeat(60_000)

test "when too much is waiting for the disk, a datagram gets no reply, and isn't saved" {
  set_time_limit(120s)
  readings = every_second(30)
  with_server(() => {
    replies = send_during_stall(40s, readings, filler)

    // The first 64 are being saved, and 68 more fit in 4 MiB.
    expect replies == List<Text>.filled(132, "ok 1") + List<Text>.filled(18, "")
    expect_just_these_saved(readings[..132])
    wait(1s)
    expect send("flow 1{filler}") == "ok 1"
  })
}

test "while the disk stalls, a stranger gets no reply, and takes no room from the sensors" {
  set_time_limit(120s)
  readings = every_second(20)
  with_server(() => {
    (to_sensors, to_strangers) = tasks.all(
      () => send_during_stall(30s, readings),
      () => tasks.map_index(100, i => {
        wait(14s + 10ms * i)
        udp_connect_to("stranger-{i}", 8091)
        write_bytes("stranger-{i}", "a-wrong-token outdoor 1{filler}", 2m).bytes().size
      }),
    )

    expect to_sensors.all(reply => reply == "ok 1") and to_strangers.sum() == 0
    expect_just_these_saved(readings)
  })
}
