// What a plan has to keep to, and how fast the finds decay.
part of survey

// Days are positions in the weather, and points are positions in the forecasts.
pub data Limits {
  visits: Size,  // The whole season's allowance.
  visits_made: Size = 0,
  points_per_visit: Size,
  first_day: Size,
  half_life_days: F64,
  booked_days: List<Size> = [],  // Those that are still ahead, in date order.
}

// Having made too many is no error.
pub fn Limits.visits_left(self) -> Size { max(@visits - @visits_made, 0) }

pub fn Limits.is_booked(self, day: Size) -> Bool { @booked_days.has(day) }

// The share of finds that lasts from one day to the next.
pub type Survival = F64 where 0.0 < it <= 1.0

pub fn Limits.daily_survival(self) -> Survival { F64(0.5).pow(1.0 / @half_life_days) }
