// Fits a straight line through the house's heat demand against the outdoor temperature.

pub const min_days = 5
pub const min_spread_degrees = 3

// One day's means. `outdoor` is in hundredths of a degree.
pub data Point { outdoor: Int, watts: F64 }

fn Point.degrees(self) -> F64 { F64(@outdoor) / 100.0 }

pub data Fit {
  days: Int,
  coldest: F64,
  warmest: F64,
  watts_per_degree: F64,  // How much more heat the house needs for each degree colder.
  balance: F64,           // The outdoor temperature at which it needs none.
  explained: F64,         // The share of the days' variation that the line explains, or R².
}

pub fn Fit.watts_at(self, degrees: F64) -> F64 { @watts_per_degree * (@balance - degrees) }

pub type NoFit = too_few_days(Int) | same_weather | no_trend

// Uses least squares.
pub fn fit(points: [Point]) -> Fit fails NoFit {
  if points.size < min_days { fail :too_few_days(points.size) }
  by_weather = points.sorted_by(point => point.outdoor)
  coldest = by_weather[0]
  warmest = by_weather[points.size - 1]
  if warmest.outdoor - coldest.outdoor < min_spread_degrees * 100 { fail :same_weather }

  mean_degrees = points.sum(point => point.degrees()) / F64(points.size)
  mean_watts = points.sum(point => point.watts) / F64(points.size)
  degrees_variation = points.sum(point => (point.degrees() - mean_degrees).powi(2))
  watts_variation = points.sum(point => (point.watts - mean_watts).powi(2))
  covariation = points.sum(point => (point.degrees() - mean_degrees) * (point.watts - mean_watts))

  // Rounding alone can tilt a flat line a little.
  watts_per_degree = -covariation / degrees_variation
  if watts_per_degree < 1.0 { fail :no_trend }

  Fit {
    days: points.size,
    coldest: coldest.degrees(),
    warmest: warmest.degrees(),
    watts_per_degree,
    balance: mean_degrees + mean_watts / watts_per_degree,
    explained: covariation.powi(2) / (degrees_variation * watts_variation),
  }
}
