// `note`, `forget` and `notes`.
import tasks
import server/scenarios
import /src/main { with_server }
import ./client { ask, restart }

with scenarios

test "notes are listed by date, survive a power failure and aren't overwritten" {
  with_server(() => {
    expect ask("notes") == "No settings change has been noted."
    expect ask("note 2020-02-01 down to 40") == "ok"
    for _ in 0..2 { expect ask("note 2020-01-01 down to 45") == "ok" }
    expect ask("note 2020-01-01 up") == "error: 2020-01-01 has another note, so forget that first"
    expect ask("note 2020-03-01 a slip") == "ok"
    expect ask("forget 2020-03-01") == "ok"
    expect ask("forget 2020-03-01") == "error: 2020-03-01 has no note"

    restart()
    expect ask("notes", "later") == "2020-01-01  down to 45\n2020-02-01  down to 40"
  })
}

test "of two notes for one day that arrive at once, the confirmed one is kept" {
  with_server(() => {
    replies = simulate(only: [], () => tasks.map_index(2, i => ask("note 2020-01-01 {i}", "{i}")))
    expect replies.count(reply => reply == "ok") == 1
    expect replies.find("ok") is some(winner) and ask("notes") == "2020-01-01  {winner}"
  })
}
