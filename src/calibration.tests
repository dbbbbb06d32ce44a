import ./house

// While it's coasting, the return is a degree under the supply, and the radiators' pipe equals it.
fn counted(plan: [(house.Activity, Int)], from: Int = 0, threshold: Threshold = 200) -> Int {
  timeline = house.timeline(house.readings(0, plan))
  found = calibrate(timeline, from, 60 * plan.sum(part => part.1), threshold)
  seconds = found.return_pipe.seconds
  expect found.return_pipe.sum == -100 * seconds
  expect found.radiator_pipe == Average { seconds, sum: 0 }
  seconds
}

expect counted([(:coasting, 10)]) == 0
expect counted([(:coasting, 11)]) == 60

test "the ten minutes may lie before the span" {
  expect counted([(:coasting, 20)], from: each(599, 600)) == 600
  expect counted([(:coasting, 20)], from: 601) == 599
}

test "the ten minutes start again after a run, or after the water has stood still" {
  pause = each(house.Activity.heating, :hot_water, :defrosting, :resting)
  expect counted([(:coasting, 12), (pause, 1), (:coasting, 13)]) == 120 + 180
}

test "standby goes by the threshold" {
  expect counted([(:coasting, 11)], threshold: 51) == 60
  expect counted([(:coasting, 11)], threshold: 50) == 0
}

test "a meter that's stuck at 0 W isn't standby" {
  expect counted([(:heating, 5), (:stuck_meter, 30)]) == 0
}

test "the ten minutes start again after an unknown second" {
  readings = house.readings(0, [(:coasting, 12)]) + house.readings(781, [(:coasting, 10)])
  found = calibrate(house.timeline(readings), 0, 3600, 200)
  expect found.return_pipe.seconds == 180 + 60
}
