// The heat that the water carries out of the heat pump.
import ./sensors { Hundredths }

// A litre of water at 45 °C holds 4,140 J a degree, so one litre a minute carries 69 W a degree.
const watts_per_flow_and_degree = 69

// It's negative when the water leaves the heat pump colder than it came.
pub fn milliwatts(flow: Hundredths, supply_pipe: Hundredths, return_pipe: Hundredths) -> Int {
  // Hundredths times hundredths are ten-thousandths.
  flow * (supply_pipe - return_pipe) * watts_per_flow_and_degree / 10
}
