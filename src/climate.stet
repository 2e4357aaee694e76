// Turns a day's weather into the snow and heat that reach one point.
import ./column { Grams, Heat }
import ./patch { Terrain }
import ./sun { Course }
import ./weather { Day, Reading }

const all_snow_c = 0.0
const all_rain_c = 2.0
const holds_all_snow_deg = 35.0
const holds_no_snow_deg = 60.0

const melt_mm_per_degree = 2.5
const melt_mm_per_watt = 0.22

// Just above freezing, most sunlight goes to undoing the night's frost.
const full_sun_melt_c = 3.0

pub type Climate { courses: List<Course>, melt_factor: F64 }

pub fn Climate.new(latitude_deg: F64, melt_factor: F64) -> Climate {
  Climate { courses: List.filled_by(366, at => Course(latitude_deg, at + 1)), melt_factor }
}

// Rises evenly from 0 at `low` to 1 at `high`.
fn ramp(value: F64, low: F64, high: F64) -> F64 { ((value - low) / (high - low)).clamp(0.0, 1.0) }

// Rounds up, so that the lightest dusting still covers a point.
fn grams_of(water_mm: F64) -> Grams {
  (water_mm * 1000.0).ceil().to_int(low: 0) else panic("the inputs' ranges bound every amount")
}

// The snow that stays on a point. Rain runs off.
pub fn snowfall(reading: Reading, terrain: Terrain) -> Grams {
  // Even a dusting of sleet counts, wherever any of it can stay.
  claim if reading.precip_mm >= 0.001
      and reading.temp_c <= 1.999
      and terrain.drift >= 0.001
      and terrain.slope_deg <= 59.999 {
    result > 0
  }

  claim if reading.precip_mm == 0.0
      or reading.temp_c >= 2.0
      or terrain.drift == 0.0
      or terrain.slope_deg >= 60.0 {
    result == 0
  }

  // No more stays than the wind brings, and in a frost a gentle slope keeps it all, to the gram.
  spec brought = 1000.0 * reading.precip_mm * terrain.drift
  claim F64(result) <= brought + 1.001
  claim if reading.temp_c <= 0.0 and terrain.slope_deg <= 35.0 { F64(result) >= brought - 0.001 }

  frozen_share = 1.0 - ramp(reading.temp_c, all_snow_c, all_rain_c)
  held_share = 1.0 - ramp(terrain.slope_deg, holds_all_snow_deg, holds_no_snow_deg)
  grams_of(reading.precip_mm * frozen_share * terrain.drift * held_share)
}

pub fn Climate.heat(self, day: Day, terrain: Terrain) -> Heat {
  claim if day.reading.temp_c <= 0.0 { result.warmth == 0 and result.sunlight == 0 }

  temp_c = day.reading.temp_c
  if temp_c <= 0.0 { return Heat { warmth: 0, sunlight: 0 } }

  light_w = @courses[day.date.day_of_year() - 1].light_at(terrain, day.reading.sunshine_h)
  thawed_share = ramp(temp_c, 0.0, full_sun_melt_c)
  Heat {
    warmth: grams_of(@melt_factor * melt_mm_per_degree * temp_c),
    sunlight: grams_of(@melt_factor * melt_mm_per_watt * light_w * thawed_share),
  }
}
