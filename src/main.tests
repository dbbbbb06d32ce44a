// These tests run the real main on a simulated network, disk and clock.
import tasks
import server/scenarios { checkpoint, power_loss, send_sigterm, start, write_bytes }

with scenarios

fn with_server(scenario: fn()) { scenarios.run(main, settings: ["--port", "8090"], scenario) }

// Returns the reply, which is empty if there wasn't one.
fn ask(request: Str, connection: Str = "owner") -> Text {
  write_bytes(connection, "{request}\n", 10s).bytes().utf8_lossy().trim_end()
}

test "notes are listed by date, survive a power failure and aren't overwritten" {
  with_server(() => {
    expect ask("notes") == "No settings change has been noted."
    expect ask("note 2020-02-01 down to 40") == "ok"
    for _ in 0..2 { expect ask("note 2020-01-01 down to 45") == "ok" }
    expect ask("note 2020-01-01 up") == "error: 2020-01-01 has another note, so forget that first"
    expect ask("note 2020-03-01 a slip") == "ok"
    expect ask("forget 2020-03-01") == "ok"
    expect ask("forget 2020-03-01") == "error: 2020-03-01 has no note"

    power_loss()
    start([])
    expect ask("notes", "later") == "2020-01-01  down to 45\n2020-02-01  down to 40"
  })
}

test "of two notes for one day that arrive at once, the confirmed one is kept" {
  with_server(() => {
    replies = simulate(only: [], () => tasks.map_index(2, i => ask("note 2020-01-01 {i}", "{i}")))
    expect replies.count(reply => reply == "ok") == 1
    expect replies.find("ok") is some(winner) and ask("notes") == "2020-01-01  {winner}"
  })
}

test "a slip in a command leaves the connection open, and another protocol closes it" {
  with_server(() => {
    expect ask("forget it") == "error: write a date as 2027-01-31, today or yesterday"
    reply = write_bytes("owner", "HELO\nnote today x\n", 1s)
    expect reply.bytes() == "error: that isn't a command, so try help\n\n"
    expect reply.is_closed()
    expect ask("notes", "later") == "No settings change has been noted."
  })
}

test "a shutdown doesn't wait for an idle owner" {
  with_server(() => {
    expect ask("help").contains("forget DATE")
    since = checkpoint()
    send_sigterm()
    expect since.exit_codes() == [0] and checkpoint().at - since.at < 1000
  })
}
