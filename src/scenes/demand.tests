// `demand`. What it shares with `compare` is in heating_days.tests.
import server/scenarios { move_clock }
import /src/main { with_server }
import ./client { ask, line_of }
import ./planned_house { send_day }
import ./steady_house { Values, flickering_weather, january, weather }

with scenarios

test "there's no fit without heating days" {
  with_server(() => {
    expect ask("demand") == "No fit yet: it takes 5 heating days, and has 0."
  })
}

test "there's no fit if the weather was all alike, or the colder days took no more heat" {
  set_time_limit(120s)
  with_server(() => {
    steady_house.send(january(1), january(6), at => Values { outdoor: flickering_weather(at) })
    expect ask("demand") == "No fit yet: it takes days that are 3 °C apart outdoors."

    expect ask("correct outdoor 2026-01-05 2026-01-05 add -3") == "ok 1"
    expect ask("demand") == """
      No fit: the colder days didn't take more heat.
      Correction 1 covers only part of these days.
      """
  })
}

test "today isn't a heating day until it's over" {
  with_server(() => {
    move_clock(11h)
    send_day(15, 5, [(:heating, 23 * 60)])
    expect ask("demand") == "No fit yet: it takes 5 heating days, and has 0."
    move_clock(1h)
    expect ask("demand") == "No fit yet: it takes 5 heating days, and has 1."
  })
}

// Each day is a degree colder than the one before, and takes 207 W more.
fn growing_colder(at: Int) -> Values {
  days = F64((at - january(1)) / 86_400)
  Values { return_pipe: 38.5 - 0.25 * days, outdoor: weather(at, 10.0 - days) }
}

// Returns the heat loss in watts for each degree, the need in kW, and the lines after the fit.
fn fit_of(command: Str) -> (Text, Text, Text) {
  reply = ask(command)
  lines_of_fit = 5
  (
    line_of(reply, "Heat loss:").cut(' ').0,
    line_of(reply, "Needed at -10 °C:").cut(' ').0,
    reply.lines()[lines_of_fit..].join("\n"),
  )
}

test "demand says which corrections cover only part of its days, even if there's no fit" {
  set_time_limit(120s)
  warning: Str = "Correction 1 covers only part of these days."
  with_server(() => {
    steady_house.send(january(1), january(14), at => growing_colder(at))
    expect ask("note 2026-01-07 nothing") == "ok"
    expect fit_of("demand") == ("207", "5.4", "")

    expect ask("correct return_pipe 2026-01-07 onward add -0.5") == "ok 1"
    expect fit_of("demand") == ("255", "6.3", warning)
    expect fit_of("demand 2026-01-07 2026-01-13") == ("207", "5.8", "")
    expect ask("demand 2026-01-06 2026-01-07")
      == "No fit yet: it takes 5 heating days, and has 2.\n{warning}"

    expect ask("correct flow 2026-01-01 2026-01-06 drop") == "ok 2"
    expect ask("demand").starts_with("Fitted to 7 heating days")
    expect fit_of("demand") == ("207", "5.8", "")
  })
}
