// Readings without a time, while the disk stalls.
import tasks
import server/scenarios { checkpoint, set_disk_fault, udp_connect_to, wait, write_bytes }
import /src/main { with_server }
import /src/sensors { Sensor }
import ./client { noon, send, token }

with scenarios

// A reading without a time, which is sent 0.2 seconds into a second after `noon`.
data Untimed { second: Int, sensor: Sensor, value: F64 }

fn Untimed.line(self, value: F64) -> Text { "{@sensor.name} {value} {noon + @second}" }

// Each indoor sensor has a new value in each of these seconds.
fn every_second(seconds: Int) -> List<Untimed> {
  List.filled_by(5 * seconds, i => Untimed {
    second: i / 5,
    sensor: Sensor.all[i % 5],
    value: F64(1 + i / 5),
  })
}

// Each sync that begins within `stall` of `noon` takes that long. Returns the replies.
fn send_during_stall(stall: Duration, readings: [Untimed], padding: Str = "") -> List<Text> {
  set_disk_fault(:slow(stall))
  (replies, _) = tasks.all(
    () => tasks.map_index(readings.size, i => {
      Untimed { second, sensor, value } = readings[i]
      wait(Duration.from_ms((noon + second) * 1000 + 200 - checkpoint().at))
      send("{sensor.name} {value}{padding}", "sensor-{i}", timeout: stall + 1m)
    }),
    () => {
      wait(stall)
      set_disk_fault(:ok)
    },
  )

  replies
}

// A sensor's second has a reading just if a 0 is refused for it. So this fills the others with 0.
fn expect_just_these_saved(readings: [Untimed]) {
  count = readings.size
  expect send(readings.map(one => one.line(0.0)).join("\n")).starts_with("ok 0")
  expect send(readings.map(one => one.line(one.value)).join("\n")) == "ok {count}"

  var zeros = List<Text>()
  for at in noon..=checkpoint().at / 1000 {
    for sensor in Sensor.all { zeros.push("{sensor.name} 0 {at}") }
  }

  expect send(zeros.join("\n")).words().get(1) == "{zeros.size - count}"
}

test "while syncs take 20 seconds, each reading without a time gets the second in which it came" {
  readings = every_second(30) + [Untimed { second: 14, sensor: :outdoor, value: 4.5 }]
  with_server(() => {
    expect send_during_stall(20s, readings).filter(reply => reply != "ok 1") == []
    expect_just_these_saved(readings)
    wait(1s)
    expect send("flow 1") == "ok 1"
  })
}

type Stall = Int where 1 <= it <= 40
type Sending = Int where 0 <= it <= 20

// test/stall.py holds up the disk's other calls, which block the store's whole thread.
test "however long syncs take, readings without a time get the seconds in which they came" (
  stall: Stall,
  sending: Sending,
) {
  set_time_limit(120s)
  readings = every_second(sending) + [Untimed { second: stall - 1, sensor: :outdoor, value: 4.5 }]
  with_server(() => {
    expect send_during_stall(1s * stall, readings).filter(reply => reply != "ok 1") == []
    expect_just_these_saved(readings)
  })
}

const filler: Text = " ".repeat(60_000)

test "when too much is waiting for the disk, a datagram gets no reply, and isn't saved" {
  set_time_limit(120s)
  readings = every_second(30)
  with_server(() => {
    replies = send_during_stall(40s, readings, filler)

    // The first 64 are being saved, and 68 more fit in 4 MiB.
    expect replies == List<Text>.filled(132, "ok 1") + List<Text>.filled(18, "")
    expect_just_these_saved(readings[..132])
    wait(1s)
    expect send("flow 1{filler}") == "ok 1"
  })
}

test "while the disk stalls, a stranger gets no reply, and takes no room from the sensors" {
  set_time_limit(120s)
  readings = every_second(20)
  with_server(() => {
    (to_sensors, to_strangers) = tasks.all(
      () => send_during_stall(30s, readings),
      () => tasks.map_index(100, i => {
        wait(14s + 10ms * i)
        udp_connect_to("stranger-{i}", 8091)
        write_bytes("stranger-{i}", "a-wrong-token outdoor 1{filler}", 2m).bytes().size
      }),
    )

    expect to_sensors.all(reply => reply == "ok 1") and to_strangers.sum() == 0
    expect_just_these_saved(readings)
  })
}
