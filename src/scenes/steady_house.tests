// Sends the readings of a house that's heated without a pause, apart from what a scene changes.
import ./client

// What the sensors report at one time. A sensor whose value is none sends nothing. As they are, the
// water carries 4,140 W, for a COP of 3.
pub data Values {
  flow: F64? = 12.0,
  supply_pipe: F64? = 40.0,
  return_pipe: F64? = 35.0,
  radiator_pipe: F64? = 40.0,
  electricity: F64? = 1380.0,
  outdoor: F64? = none,
}

fn Values.lines(self, at: Int) -> List<Text> {
  named: List<(Str, F64?)> = [
    ("flow", @flow),
    ("supply_pipe", @supply_pipe),
    ("return_pipe", @return_pipe),
    ("radiator_pipe", @radiator_pipe),
    ("electricity", @electricity),
    ("outdoor", @outdoor),
  ]

  named.filter_map(((name, value)) => "{name} {try value} {at}")
}

// Sends the values for each time, in datagrams of nearly the largest size.
pub fn send(from: Int, to: Int, values_at: fn(Int) -> Values, seconds_apart: Int = 60) {
  datagram_seconds = 360 * seconds_apart
  for first in from..to by datagram_seconds {
    var lines = List<Text>()
    for at in first..min(first + datagram_seconds, to) by seconds_apart {
      lines += values_at(at).lines(at)
    }

    expect client.send(lines.join("\n")) == "ok {lines.size}"
  }
}

// ## Times, which are Dutch

// Returns the first second of a day in January 2026.
pub fn january(day: Int) -> Int { 1_767_222_000 + (day - 1) * 86_400 }

// These are on 2026-01-15.
pub const one_am = january(15) + 3600
pub const two_am = one_am + 3600
pub const three_am = two_am + 3600

// ## Weather

// It's half a degree under the mean before noon, and half a degree over it from noon.
pub fn weather(at: Int, mean: F64 = 5.0) -> F64 {
  if (at - january(1)) % 86_400 < 12 * 3600 { mean - 0.5 } else { mean + 0.5 }
}

// It's 4.5 °C in even minutes, and 5.5 °C in odd ones.
pub fn flickering_weather(at: Int) -> F64 {
  if at / 60 % 2 == 0 { 4.5 } else { 5.5 }
}

// ## Faults

// The meter sticks at 0 W.
pub fn stuck_from_two(at: Int) -> Values {
  if at < two_am { Values {} } else { Values { electricity: 0.0 } }
}
