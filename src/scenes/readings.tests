// Which readings are confirmed and kept, and how `status` shows them.
import tasks
import server/scenarios { set_disk_fault, udp_connect_to, wait, write_bytes }
import /src/main { with_server }
import /src/sensors { Sensor }
import ./client { ask, line_of, noon, restart, send, token }
import ./steady_house { one_am }

with scenarios

test "the status shows each sensor's newest reading, and whether it has gone silent" {
  with_server(() => {
    expect send("flow 14.5\noutdoor -3.2 {noon - 600}\nsupply_pipe 85")
      == "ok 2 refused 1 line 3 out_of_range"
    expect send("flow 9 {noon - 5}\nflow 7 {noon}") == "ok 1 refused 1 line 2 conflict"
    expect line_of(ask("status"), "flow") == "14.50 L/min 2027-01-15 12:00:00 ok"

    wait(2m)
    status = ask("status")
    expect line_of(status, "flow") == "14.50 L/min 2027-01-15 12:00:00 silent"
    expect line_of(status, "outdoor") == "-3.20 °C 2027-01-15 11:50:00 ok"
    expect line_of(status, "supply_pipe") == "- °C never heard from"
  })
}

test "every line that a reply counts is saved, however many others are refused" {
  with_server(() => {
    refused = "flow -1\n".repeat(each(0, 1, 100))
    reply = send(Sensor.all.map(sensor => "{refused}{sensor.name} 7\n").join(""))
    expect reply.words().list()[..2] == ["ok", "6"]
    status = ask("status")
    for sensor in Sensor.all { expect line_of(status, sensor.name).starts_with("7.00") }
  })
}

test "a datagram without the token isn't saved or answered" {
  with_server(() => {
    udp_connect_to("stranger", 8091)
    for prefix in ["", " ", "a-token ", "a-token-for-the-tests2 "] {
      expect write_bytes("stranger", "{prefix}flow 1", 1s).bytes().is_empty()
    }

    expect write_bytes("stranger", [0xff, 0, 1], 1s).bytes().is_empty()
    expect line_of(ask("status"), "flow") == "- L/min never heard from"
  })
}

// ## A disk that fails

test "a sensor is told to retry while the disk is full" {
  with_server(() => {
    set_disk_fault(:full)
    expect send("flow 1") == "retry"
    expect line_of(ask("status"), "flow") == "- L/min never heard from"

    set_disk_fault(:ok)
    wait(1m)
    expect send("flow 1") == "ok 1"
  })
}

test "whatever fails, a confirmed reading and a confirmed note are kept" {
  with_server(() => {
    (to_sensor, to_owner) = simulate(() => (send("flow 12 {noon}"), ask("note 2027-01-01 lower")))
    if to_sensor == "ok 1" {
      expect line_of(ask("status", "later"), "flow").starts_with("12.00")
    }

    if to_owner == "ok" { expect ask("notes", "later") == "2027-01-01  lower" }
  })
}

// The repeat changes nothing, so it has no write of its own to wait for.
test "a repeated reading isn't confirmed while its first copy still waits for the disk" {
  with_server(() => {
    set_disk_fault(:slow(5s))
    for board in ["first", "repeat"] {
      udp_connect_to(board, 8091)
      expect write_bytes(board, "{token} flow 12 {noon}", 1s).bytes().is_empty()
    }

    expect write_bytes("repeat", "", 30s).bytes() == "ok 1\n"
    restart()
    expect line_of(ask("status"), "flow").starts_with("12.00")
  })
}

// ## Two values for one second

test "a different value for a second is refused, also after a restart, and the same one isn't" {
  with_server(() => {
    expect send("electricity 1.38 {one_am}") == "ok 1"
    expect send("electricity 1380 {one_am}") == "ok 0 refused 1 line 1 conflict"

    restart()
    expect send("electricity 1380 {one_am}") == "ok 0 refused 1 line 1 conflict"
    expect send("electricity 1.381 {one_am}") == "ok 1"
    expect line_of(ask("status"), "electricity").starts_with("1.38 W")
  })
}

test "a conflict within a datagram is refused alone, however often it's sent" {
  lines = """
    flow 12 1768435200
    flow 13 1768435200
    flow 999 1768435260
    flow 12 1768435200
    outdoor 4 1768435200
    """

  with_server(() => {
    for _ in 0..2 { expect send(lines) == "ok 3 refused 2 line 2 conflict" }
    status = ask("status")
    expect line_of(status, "flow").starts_with("12.00")
    expect line_of(status, "outdoor").starts_with("4.00")
  })
}

test "readings without a time conflict only if they arrive in the same second" {
  with_server(() => {
    expect send("flow 1\nflow 2") == "ok 1 refused 1 line 2 conflict"
    expect send("flow 2") == "ok 0 refused 1 line 1 conflict"
    wait(1s)
    expect send("flow 2") == "ok 1"
  })
}

// There are few of each, so that lines often meet. A value of -1 is out of range.
type Meter = Sensor where it is :flow | :electricity
type Offset = Int where 0 <= it <= 1
type Value = Int where -1 <= it <= 1

test "a reply counts just the lines whose value is the one that's kept" (
  datagrams: [[(Meter, Offset, Value); 4]; 3],
) {
  set_time_limit(120s)
  with_server(() => {
    var kept = Map<(Sensor, Int), Int>()
    for lines in datagrams {
      var refused = List<Text>()
      for index, (sensor, offset, value) in lines {
        if value < 0 {
          refused.push("line {index + 1} out_of_range")
        } else if kept.get_or_insert((sensor, offset), value) != value {
          refused.push("line {index + 1} conflict")
        }
      }

      sent = lines.map(((sensor, offset, value)) => "{sensor.name} {value} {one_am + offset}")
      ending = refused.first().map(first => " refused {refused.size} {first}") else ""
      expect send(sent.join("\n")) == "ok {lines.size - refused.size}{ending}"
    }

    status = ask("status")
    for sensor in Sensor.all {
      latest = (kept.get((sensor, 1)) else kept.get((sensor, 0))) else continue
      expect line_of(status, sensor.name).starts_with("{latest}.00")
    }
  })
}

test "of two values for one second that arrive at once, the confirmed one is kept" {
  with_server(() => {
    replies = simulate(only: [], () => tasks.map_index(2, i => send("flow {i} {noon}", "{i}")))
    expect replies.sorted() == ["ok 0 refused 1 line 1 conflict", "ok 1"]
    expect replies.find("ok 1") is some(winner)
      and line_of(ask("status"), "flow").starts_with("{winner}.00")
  })
}

test "whatever fails, the value that's confirmed for a second is the one that's kept" {
  with_server(() => {
    replies = simulate(() => [send("flow 0 {noon}", "first"), send("flow 1 {noon}", "second")])
    saved = line_of(ask("status", "later"), "flow")
    for value, reply in replies {
      if reply == "ok 1" { expect saved.starts_with("{value}.00") }
      if reply.ends_with("conflict") { expect saved.starts_with("{1 - value}.00") }
    }
  })
}
