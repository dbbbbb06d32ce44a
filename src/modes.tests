const steady: Measurement = Measurement {
  flow: 1500,
  supply_pipe: 5000,
  return_pipe: 4500,
  radiator_pipe: 4980,
  radiator_gap: 20,
  electricity: 150_000,
}

// 15 litres a minute, warmed by 5 degrees, is 15 / 60 × 5 × 4,140 = 5,175 W.
expect heat(steady) == 5_175_000
expect heat(Measurement { ..steady, supply_pipe: 4000 }) == -5_175_000
expect electricity(steady) == 1_500_000

test "water at 50 degrees is told apart by where it goes" {
  expect classify(Measurement { ..steady, radiator_gap: 300 }, 200) == :heating
  expect classify(Measurement { ..steady, radiator_gap: 301 }, 200) == :hot_water
}

test "a defrost needs flowing water that's clearly being cooled" {
  cooling = Measurement { ..steady, supply_pipe: 4450, radiator_pipe: 4450 }
  expect classify(cooling, 200) == :defrost
  expect classify(Measurement { ..cooling, radiator_gap: 2450 }, 200) == :defrost
  expect classify(Measurement { ..cooling, supply_pipe: 4451 }, 200) == :heating
  expect classify(Measurement { ..cooling, flow: 0 }, 200) == :heating
}

test "under the threshold it's standby, whatever the water does" {
  expect classify(steady, 1500) == :heating
  expect classify(Measurement { ..steady, supply_pipe: each(3000, 5000, 7000) }, 1501) == :standby
}
