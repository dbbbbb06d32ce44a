// The sensors, and what each can report. Every value is kept in hundredths of its unit.

// A reading stands until the next one, but for `lifetime` seconds at most. The pipes' range leaves
// out the 85 °C and -127 °C with which the common DS18B20 thermometer reports a fault.
pub table Sensor | unit: Str | lowest: Int | highest: Int | lifetime: Int {
  flow           | "L/min"   | 0           | 200          | 120
  supply_pipe    | "°C"      | -30         | 80           | 120
  return_pipe    | "°C"      | -30         | 80           | 120
  radiator_pipe  | "°C"      | -30         | 80           | 120
  electricity    | "W"       | 0           | 30_000       | 120
  outdoor        | "°C"      | -50         | 60           | 1_800
}

// This is wide enough for every sensor.
pub type Hundredths = Int where -5_000 <= it <= 3_000_000

// A Unix time, up to the year 9999.
pub type Second = Int where 0 <= it <= 253_402_300_799

pub data Sample { at: Second, value: Hundredths }

pub data Reading { sensor: Sensor, sample: Sample }
