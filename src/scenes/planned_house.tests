// Sends the readings of a heat pump that follows a plan, through its different modes.
import /src/house
import /src/sensors { Reading }
import ./client { noon, send }

pub fn lines_for(start: Int, plan: [(house.Activity, Int)]) -> List<Text> {
  house.readings(start, plan).map(reading => line_for(reading))
}

fn line_for(reading: Reading) -> Text {
  "{reading.sensor.name} {reading.sample.value / 100} {reading.sample.at}"
}

// Sends a day of January 2027, with as few readings as leave no gap.
pub fn send_day(day: Int, outdoor: Int, plan: [(house.Activity, Int)]) {
  midnight = noon - 12 * 3600 + (day - 15) * 86_400
  readings = house.with_moving_weather(house.readings(midnight, plan, outdoor))
    .filter(reading => { reading.sample.at % reading.sensor.lifetime == 0 })

  for part in readings.chunks(2000) {
    expect send(part.map(reading => line_for(reading)).join("\n")) == "ok {part.size}"
  }
}

pub const morning: [(house.Activity, Int); 6] = [
  (:heating, 60),
  (:resting, 6),
  (:heating, 30),
  (:defrosting, 6),
  (:hot_water, 30),
  (:resting, 11),
]

// By hand: 3.45 kW × (1.5 + 0.5 - 0.1) h = 6.555 kWh of heat, for 2.303 kWh of electricity.
pub const morning_report: Str = """
  2027-01-15 to 2027-01-15
  mode          hours  heat kWh  electricity kWh
  room heating    1.5      5.18             1.50
  hot water       0.5      1.73             0.75
  defrost         0.1     -0.35             0.05
  standby         0.3      0.00             0.00
  all measured    2.4      6.56             2.30
  unknown         9.6
  COP: 2.85 overall, 3.11 for the rooms, 2.30 for hot water
  Starts: 1, of which 1 needless
  Mean °C: 5.0 outdoors, 45.0 to the radiators
  """

// It has three starts, of which one is needless. After another such day, midnight adds a fourth.
pub fn winter_day(heating_hours: Int) -> List<(house.Activity, Int)> {
  [
    (:heating, 60),
    (:resting, 10),
    (:heating, (heating_hours - 1) * 60),
    (:resting, 10),
    (:defrosting, 60),
    (:resting, 40),
    (:hot_water, 120),
    (:resting, (20 - heating_hours) * 60),
  ]
}
