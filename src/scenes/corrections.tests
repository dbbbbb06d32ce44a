// `correct`, `uncorrect`, `corrections` and `calibrate`.
import tasks
import server/scenarios { checkpoint, set_disk_fault, wait, write_bytes }
import /src/main { with_server }
import ./client { ask, line_of, noon, restart, send }
import ./planned_house { lines_for, morning, morning_report }
import ./steady_house { Values, one_am, stuck_from_two, three_am, two_am }

with scenarios

test "corrections are numbered, listed, and refused if they overlap or are wrong" {
  with_server(() => {
    expect ask("corrections") == "There are no corrections."
    expect ask("correct flow 2026-01-15 2026-01-15 times 0.9") == "ok 1"
    expect ask("correct flow 2026-01-15T00:00 2026-01-16T00:00 times 0.90") == "ok 1"
    expect ask("correct flow 2026-01-15T23:59 onward times 2")
      == "error: that overlaps correction 1"
    expect ask("correct flow 2026-01-16 onward times 2") == "ok 2"
    expect ask("correct flow 2026-01-15T12:00 2026-01-16 drop") == "ok 3"
    expect ask("correct outdoor 2026-01-15 onward add -1.5") == "ok 4"

    expect ask("correct electricity 2026-01-15 onward add 10")
      == "error: add is for the thermometers, and times is for flow and electricity"
    expect ask("correct supply_pipe 2026-01-15 onward add 0.125")
      == "error: add takes degrees from -20 to 20, with two decimals at most"
    expect ask("correct flow 2026-01-15T01:00 2026-01-15T01:00 drop")
      == "error: the span is empty, since it doesn't end after it begins"
    expect ask("correct flow 2026-03-29T02:30 onward drop") == "error: the clock skips that minute"
    expect ask("calibrate 2026-01-15 2026-01-17") == "error: calibrate takes 48 hours at most"

    listed = ask("corrections")
    expect listed == """
      1 flow 2026-01-15T00:00 2026-01-16T00:00 times 0.900
      2 flow 2026-01-16T00:00 onward times 2.000
      3 flow 2026-01-15T12:00 2026-01-17T00:00 drop
      4 outdoor 2026-01-15T00:00 onward add -1.50
      """
    for line in listed.lines() { expect ask("correct {line[2..]}") == "ok {line[..1]}" }
  })
}

// ## What a correction does to the figures

test "a thermometer's offset is corrected at once and for good, and can be undone" {
  correction: Str = "correct return_pipe 2026-01-15 onward add -0.5"
  with_server(() => {
    steady_house.send(one_am, three_am, _ => Values { return_pipe: 35.5 })
    as_sent = ask("report 2026-01-15")
    expect line_of(as_sent, "COP:").starts_with("2.70 overall")

    wait(3m)
    expect ask(correction) == "ok 1"
    as_corrected = ask("report 2026-01-15")
    expect line_of(as_corrected, "COP:").starts_with("3.00 overall")
    restart()
    expect ask("report 2026-01-15", "later") == as_corrected

    expect line_of(ask("status", "later"), "return_pipe").starts_with("35.50")
    expect send("return_pipe 35.5 1768435200") == "ok 1"
    expect send("return_pipe 35 1768435200") == "ok 0 refused 1 line 1 conflict"

    wait(3m)
    expect ask("uncorrect 1", "later") == "ok"
    expect ask("report 2026-01-15", "later") == as_sent
    expect ask("uncorrect 1", "later") == "error: there is no correction 1"
    restart()
    expect ask(correction, "last") == "ok 2"
  })
}

fn in_kw_until_two(at: Int) -> Values {
  if at < two_am { Values { electricity: 1.38 } } else { Values {} }
}

test "a log in kW is mended by a correction that came before it" {
  with_server(() => {
    expect ask("correct electricity 2026-01-15T01:00 2026-01-15T02:00 times 1000") == "ok 1"
    steady_house.send(one_am, three_am, at => in_kw_until_two(at))
    report = ask("report 2026-01-15")
    expect line_of(report, "all measured") == "2.0 8.35 2.78"
    expect line_of(report, "Starts:") == "0, of which 0 needless"
  })
}

test "a log in °F can't be mended, and its dropped span can't be refilled" {
  with_server(() => {
    expect send("outdoor 41 {one_am}") == "ok 1"
    for mend in ["add -36", "times 0.122"] {
      expect ask("correct outdoor 2026-01-15 2026-01-15 {mend}").starts_with("error:")
    }

    expect ask("correct outdoor 2026-01-15 2026-01-15 drop") == "ok 1"
    expect send("outdoor 5 {one_am}\noutdoor 5 {one_am + 1}") == "ok 1 refused 1 line 1 conflict"
    expect ask("report") == "There are no readings yet."
  })
}

test "readings that a correction takes out of range count as never sent" {
  with_server(() => {
    expect ask("correct electricity 2026-01-15T01:00 2026-01-15 times 1000") == "ok 1"
    steady_house.send(one_am, three_am, at => in_kw_until_two(at))
    expect line_of(ask("report 2026-01-15"), "all measured") == "1.0 4.21 1.40"
  })
}

test "a dropped reading above 0 W no longer has a later zero believed" {
  with_server(() => {
    steady_house.send(one_am, three_am, at => stuck_from_two(at))
    wait(3m)
    expect line_of(ask("report 2026-01-15"), "COP:").starts_with("3.15 overall")
    expect ask("correct electricity 2026-01-15T01:59 2026-01-15T02:00 drop") == "ok 1"
    expect line_of(ask("report 2026-01-15"), "COP:").starts_with("3.10 overall")
  })
}

test "a corrected pipe turns hot water into room heating" {
  with_server(() => {
    steady_house.send(one_am, three_am, _ => Values { radiator_pipe: 36.0 })
    expect line_of(ask("report 2026-01-15"), "hot water") == "2.0 8.35 2.78"
    expect ask("correct radiator_pipe 2026-01-15T02:00 onward add 1") == "ok 1"
    report = ask("report 2026-01-15")
    expect line_of(report, "hot water") == "1.0 4.14 1.38"
    expect line_of(report, "room heating") == "1.0 4.21 1.40"
    expect line_of(report, "Mean °C:") == "- outdoors, 37.0 to the radiators"
  })
}

test "a corrected flow is rounded before its heat is worked out" {
  with_server(() => {
    steady_house.send(one_am, three_am, _ => Values { flow: 12.35 })
    expect line_of(ask("report 2026-01-15"), "all measured") == "2.0 8.59 2.78"
    expect ask("correct flow 2026-01-15 2026-01-15 times 0.9") == "ok 1"
    expect line_of(ask("report 2026-01-15"), "all measured") == "2.0 7.74 2.78"
  })
}

test "a dropped reading doesn't start the notebook, and still shows in the status" {
  with_server(() => {
    expect send("flow 1 {one_am}") == "ok 1"
    expect ask("correct flow 2026-01-15 2026-01-15 drop") == "ok 1"
    expect ask(each("report", "days")) == "There are no readings yet."
    expect line_of(ask("status"), "flow").starts_with("1.00")

    expect send(lines_for(noon - 4 * 3600, morning).join("\n")) == "ok 858"
    expect ask("report") == morning_report
    expect ask("uncorrect 1") == "ok"
    expect ask("report").starts_with("2026-01-15 to 2027-01-15")
  })
}

// ## Races and failures

test "of overlapping corrections that arrive at once, the confirmed one is kept" {
  with_server(() => {
    replies = simulate(only: [], () => {
      tasks.map_index(2, i => ask("correct flow 2026-01-15 onward times {i + 2}", "{i}"))
    })

    expect replies.sorted() == ["error: that overlaps correction 1", "ok 1"]
    expect replies.find("ok 1") is some(winner)
      and ask("corrections") == "1 flow 2026-01-15T00:00 onward times {winner + 2}.000"
  })
}

test "a reading, a correction and a removal that arrive as the hours are settled all count" {
  with_server(() => {
    at = noon - 3600
    expect send("flow 10 {at}\nsupply_pipe 45 {at}\nreturn_pipe 40 {at}\nradiator_pipe 45 {at}")
      == "ok 4"
    expect ask("correct flow today onward drop") == "ok 1"
    wait(Duration.from_ms((noon + 60) * 1000 - checkpoint().at))
    replies = simulate(only: [], () => tasks.map_index(3, i => match i {
      0 => send("electricity 1 {at}", "meter")
      1 => ask("correct electricity today onward times 1000", "first")
      else => ask("uncorrect 1", "second")
    }))

    expect replies == ["ok 1", "ok 2", "ok"]
    expect line_of(ask("report"), "COP:").starts_with("3.45 overall")
  })
}

test "whatever fails, a confirmed correction is kept, and a confirmed removal stays" {
  with_server(() => {
    expect ask("correct flow today onward drop") == "ok 1"
    (made, removed) = simulate(() => {
      (ask("correct outdoor today onward add 1", "first"), ask("uncorrect 1", "second"))
    })

    listed = ask("corrections", "later")
    if made.starts_with("ok") {
      expect made == "ok 2" and listed.ends_with("2 outdoor 2027-01-15T00:00 onward add 1.00")
    }

    if removed == "ok" { expect not listed.contains("flow") }
  })
}

test "a repeated correction isn't confirmed while its first copy still waits for the disk" {
  with_server(() => {
    set_disk_fault(:slow(5s))
    for owner in ["first", "repeat"] {
      expect write_bytes(owner, "correct flow today onward drop\n", 1s).bytes().is_empty()
    }

    expect write_bytes("repeat", "", 30s).bytes() == "ok 1\n\n"
    restart()
    expect ask("corrections") == "1 flow 2027-01-15T00:00 onward drop"
  })
}

// ## Finding the offset

const no_circulation: Str = "The water didn't circulate in standby for over ten minutes."

const circulating: Values = Values {
  supply_pipe: 25.0,
  return_pipe: 25.5,
  radiator_pipe: 24.75,
  electricity: 40.0,
}

test "calibrate shows how far the pipes disagree, after any corrections" {
  with_server(() => {
    steady_house.send(one_am, three_am, _ => circulating)
    expect ask("calibrate 2026-01-15T01:00 2026-01-15T01:30") == """
      Seconds counted: 1200
      return_pipe minus supply_pipe: 0.50 °C
      radiator_pipe minus supply_pipe: -0.25 °C
      """
    expect line_of(ask("calibrate 2026-01-15T01:20 2026-01-15T01:30"), "Seconds counted:") == "600"
    expect ask("calibrate 2026-01-15T01:00 2026-01-15T01:10") == no_circulation

    expect ask("correct return_pipe 2026-01-15 onward add -0.5") == "ok 1"
    expect ask("calibrate 2026-01-15 2026-01-15") == """
      Seconds counted: 6660
      return_pipe minus supply_pipe: 0.00 °C
      radiator_pipe minus supply_pipe: -0.25 °C
      """
  })
}

test "calibrate counts only the seconds that are past" {
  with_server(() => {
    expect send(lines_for(noon - 600, [(:coasting, 11)]).join("\n")) == "ok 66"
    expect ask(each("calibrate today today", "calibrate 2027-01-15T12:00 today")) == no_circulation
    wait(30s)
    expect line_of(ask("calibrate today today"), "Seconds counted:") == "30"
  })
}
