// A scene runs the real main on a simulated network, disk and clock. Those here are about starting,
// stopping and the owner's connection, and scenes/ has the others, in a file for each subject.
import server/scenarios {
  checkpoint, listen_at, move_clock, send_sigterm, start, udp_connect_to, udp_listen_at,
  write_bytes,
}
import ./scenes/client { ask, noon, token }

with scenarios

// The scenario begins at `noon`.
pub fn with_server(scenario: fn()) {
  settings = ["--sensors", "127.0.0.1:8091", "--port", "8090", "SENSOR_TOKEN=a-token-for-the-tests"]
  scenarios.run(main, settings: settings, () => {
    move_clock(Duration.from_ms(noon * 1000 - checkpoint().at))
    scenario()
  })
}

// ## Starting and stopping

// Whether the server starts with this token, and its reply to a reading that carries it.
fn try_token(chosen: Str) -> (Bool, Text) {
  since = checkpoint()
  start(["SENSOR_TOKEN={chosen}"])
  udp_connect_to("board", 8091)
  reply = write_bytes("board", "{chosen} flow 1", 1s).bytes().utf8_lossy()
  (since.output().contains("ready"), reply)
}

test "the server doesn't start with a token that has a space in it" {
  with_server(() => {
    send_sigterm()
    since = checkpoint()
    expect try_token("warm radiators in winter") == (false, "")
    expect since.exit_codes() == [2]
    expect since.was_logged("SENSOR_TOKEN") and not since.was_logged("radiators")
  })
}

test "whatever character is in the token, a server that starts takes its readings" {
  set_time_limit(120s)
  with_server(() => {
    for character in List.filled_by(127, code => Char(u8(code + 1))) + ['é', '\u{a0}', '\u{2028}'] {
      since = checkpoint()
      (has_started, reply) = try_token("first-half{character}second-half")
      expect has_started == (reply == "ok 1\n")
      expect has_started != since.exit_codes().has(2)
      if character is '!'..='~' { expect has_started }
    }
  })
}

test "the server doesn't start if another program has one of its ports" {
  with_server(() => {
    send_sigterm()
    if each(true, false) { udp_listen_at("rival", 8091) } else { listen_at("rival", 8090) }
    since = checkpoint()
    start([])
    expect not since.output().contains("ready")
    expect since.was_logged("the address is already in use")
    expect since.exit_codes() == [1]
  })
}

test "a shutdown doesn't wait for an idle owner" {
  with_server(() => {
    expect ask("help").contains("forget DATE")
    since = checkpoint()
    send_sigterm()
    expect since.exit_codes() == [0] and checkpoint().at - since.at < 1000
  })
}

// ## The owner's connection

test "a slip in a command leaves the connection open, and another protocol closes it" {
  with_server(() => {
    expect ask("forget it") == "error: write a date as 2027-01-31, today or yesterday"
    reply = write_bytes("owner", "HELO\nnote today x\n", 1s)
    expect reply.bytes() == "error: that isn't a command, so try help\n\n"
    expect reply.is_closed()
    expect ask("notes", "later") == "No settings change has been noted."
  })
}

test "a line of over 4,096 bytes closes the connection, and isn't run" {
  with_server(() => {
    expect write_bytes("long", "note today ".pad_end(4097, 'x') + "\n", 1s).is_closed()
    expect ask("note today ".pad_end(4096, 'y')) == "ok"
  })
}

test "help lists the commands for correcting a sensor" {
  with_server(() => {
    help = ask("help")
    for command in ["correct", "corrections", "uncorrect", "calibrate"] {
      expect help.contains("\n{command} ")
    }
  })
}

test "help shows how to compare two days" {
  with_server(() => { expect ask("help").contains("\ncompare DATE DATE ") })
}
