// What the heat pump did in one second, and how much heat that moved.
import ./alignment { Measurement }
import ./water

pub table Mode | title: Str {
  heating      | "room heating"
  hot_water    | "hot water"
  defrost      | "defrost"
  standby      | "standby"
}

// The compressor counts as running while the heat pump draws at least this many watts.
pub type Threshold = Int where 1 <= it <= 30_000

// These two are in hundredths of a degree. Smaller differences may be the thermometers' own.
const min_defrost_drop = 50
const max_radiator_gap = 300

// In millijoules. It's negative when the water leaves the heat pump colder than it came.
pub fn heat(measured: Measurement) -> Int {
  // This is README.md's formula, with its 4,140 J for each litre and degree.
  claim result
    == measured.flow * (measured.supply_pipe - measured.return_pipe) * 4_140_000 / (100 * 100 * 60)

  water.milliwatts(measured.flow, measured.supply_pipe, measured.return_pipe)
}

// In millijoules.
pub fn electricity(measured: Measurement) -> Int { measured.electricity * 10 }

pub fn classify(measured: Measurement, threshold: Threshold) -> Mode {
  claim (result is :standby) == (electricity(measured) < threshold * 1000)
  claim (result is :defrost)
    == (result is not :standby
      and measured.flow > 0
      and measured.supply_pipe + 50 <= measured.return_pipe)
  claim if result is :hot_water | :heating {
    (result is :hot_water) == (measured.radiator_gap > 300)
  }

  // A defrost can never flatter the heat pump.
  claim if result is :defrost { heat(measured) < 0 < electricity(measured) }

  if measured.electricity < threshold * 100 { return :standby }
  if measured.flow > 0 and measured.return_pipe - measured.supply_pipe >= min_defrost_drop {
    return :defrost
  }

  // If the radiators' pipe doesn't follow the supply, the valve is sending the water to the tank.
  if measured.radiator_gap > max_radiator_gap { :hot_water } else { :heating }
}
