// These tests run the real main on a simulated network, disk and clock.
import tasks
import server/scenarios {
  checkpoint, power_loss, send_sigterm, set_disk_fault, start, udp_connect_to, move_clock, wait,
  write_bytes,
}

with scenarios

const token = "a-token-for-the-tests"
const noon = 1_800_010_800  // 2027-01-15 12:00 in the Netherlands

// The scenario begins at `noon`.
fn with_server(scenario: fn()) {
  settings = ["--sensors", "127.0.0.1:8091", "--port", "8090", "SENSOR_TOKEN=a-token-for-the-tests"]
  scenarios.run(main, settings: settings, () => {
    move_clock(Duration.from_ms(noon * 1000 - checkpoint().at))
    scenario()
  })
}

// Sends readings with the right token. Returns the reply, which is empty if there wasn't one.
fn send(lines: Str, board: Str = "board") -> Text {
  udp_connect_to(board, 8091)
  write_bytes(board, "{token} {lines}", 10s).bytes().utf8_lossy().trim_end()
}

// Returns the reply, which is empty if there wasn't one.
fn ask(request: Str, connection: Str = "owner") -> Text {
  write_bytes(connection, "{request}\n", 10s).bytes().utf8_lossy().trim_end()
}

// Returns the words that follow `label` on the first line that begins with it.
fn line_of(reply: Str, label: Str) -> Text {
  line = reply.lines().first_where(line => line.starts_with(label)) else return reply
  line[label.size..].words().list().join(" ")
}

test "the status shows each sensor's newest reading, and whether it has gone silent" {
  with_server(() => {
    expect send("flow 14.5\noutdoor -3.2 {noon - 600}\nsupply_pipe 85")
      == "ok 2 refused 1 line 3 out_of_range"
    expect send("flow 9 {noon - 5}\nflow 7 {noon}") == "ok 2"
    expect line_of(ask("status"), "flow") == "14.50 L/min 2027-01-15 12:00:00 ok"

    wait(2m)
    status = ask("status")
    expect line_of(status, "flow") == "14.50 L/min 2027-01-15 12:00:00 silent"
    expect line_of(status, "outdoor") == "-3.20 °C 2027-01-15 11:50:00 ok"
    expect line_of(status, "supply_pipe") == "- °C never heard from"
  })
}

test "a datagram without the token isn't saved or answered" {
  with_server(() => {
    udp_connect_to("stranger", 8091)
    for prefix in ["", " ", "a-token ", "a-token-for-the-tests2 "] {
      expect write_bytes("stranger", "{prefix}flow 1", 1s).bytes().is_empty()
    }

    expect write_bytes("stranger", [0xff, 0, 1], 1s).bytes().is_empty()
    expect line_of(ask("status"), "flow") == "- L/min never heard from"
  })
}

test "a sensor is told to retry while the disk is full" {
  with_server(() => {
    set_disk_fault(:full)
    expect send("flow 1") == "retry"
    expect line_of(ask("status"), "flow") == "- L/min never heard from"

    set_disk_fault(:ok)
    wait(1m)
    expect send("flow 1") == "ok 1"
  })
}

test "whatever fails, a confirmed reading and a confirmed note are kept" {
  with_server(() => {
    (to_sensor, to_owner) = simulate(() => (send("flow 12 {noon}"), ask("note 2027-01-01 lower")))
    if to_sensor == "ok 1" {
      expect line_of(ask("status", "later"), "flow").starts_with("12.00")
    }

    if to_owner == "ok" { expect ask("notes", "later") == "2027-01-01  lower" }
  })
}

test "notes are listed by date, survive a power failure and aren't overwritten" {
  with_server(() => {
    expect ask("notes") == "No settings change has been noted."
    expect ask("note 2020-02-01 down to 40") == "ok"
    for _ in 0..2 { expect ask("note 2020-01-01 down to 45") == "ok" }
    expect ask("note 2020-01-01 up") == "error: 2020-01-01 has another note, so forget that first"
    expect ask("note 2020-03-01 a slip") == "ok"
    expect ask("forget 2020-03-01") == "ok"
    expect ask("forget 2020-03-01") == "error: 2020-03-01 has no note"

    power_loss()
    start([])
    expect ask("notes", "later") == "2020-01-01  down to 45\n2020-02-01  down to 40"
  })
}

test "of two notes for one day that arrive at once, the confirmed one is kept" {
  with_server(() => {
    replies = simulate(only: [], () => tasks.map_index(2, i => ask("note 2020-01-01 {i}", "{i}")))
    expect replies.count(reply => reply == "ok") == 1
    expect replies.find("ok") is some(winner) and ask("notes") == "2020-01-01  {winner}"
  })
}

test "a slip in a command leaves the connection open, and another protocol closes it" {
  with_server(() => {
    expect ask("forget it") == "error: write a date as 2027-01-31, today or yesterday"
    reply = write_bytes("owner", "HELO\nnote today x\n", 1s)
    expect reply.bytes() == "error: that isn't a command, so try help\n\n"
    expect reply.is_closed()
    expect ask("notes", "later") == "No settings change has been noted."
  })
}

test "a shutdown doesn't wait for an idle owner" {
  with_server(() => {
    expect ask("help").contains("forget DATE")
    since = checkpoint()
    send_sigterm()
    expect since.exit_codes() == [0] and checkpoint().at - since.at < 1000
  })
}
