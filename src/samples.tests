// Forecasts for tests, at a point so far south that July has no sun. Only warmth melts it.
import time { Date }
import ./climate { Climate }
import ./field_log { CoverCm, Entry }
import ./forecast { Forecast }
import ./patch
import ./weather { Day, Reading, Weather }

// A thaw melts 10 mm of water, and a heatwave 45 mm, which is 5 cm of ice.
pub table Sky | temp_c: F64 | precip_mm: F64 {
  frost       | -5.0        | 0.0
  snow        | -5.0        | 10.0
  sleet       | 1.0         | 2.0
  thaw        | 4.0         | 0.0
  heatwave    | 18.0        | 0.0
}

// Day 0 is 1 July 2027.
pub fn date_of(day: Int) -> Date {
  Date { year: 2027, month: 7, day: 1 }.plus_days(day) else panic("tests stay in the calendar")
}

pub fn weather_of(skies: [Sky]) -> Weather {
  var readings = Map<Int, Reading>()
  for at, sky in skies {
    readings[date_of(at).day_number()] = Reading {
      temp_c: sky.temp_c,
      precip_mm: sky.precip_mm,
      sunshine_h: 0.0,
    }
  }

  Weather.spanning(readings, date_of(0), date_of(skies.size - 1)) catch e { panic("{e.message}") }
}

const sunless = Climate(-90.0, 1.0)

pub fn walked(cover_cm: CoverCm? = none) -> Entry { Entry { is_walked: true, cover_cm } }

pub fn measured(cover_cm: CoverCm) -> Entry { Entry { is_walked: false, cover_cm } }

// Each layer is written as "kind,formed,thickness_cm", from the surface down. The log is by day.
pub fn forecast_of(
  layers: [Str],
  skies: [Sky],
  name: Str = "A",
  min_age: Int = 10,
  log: [(Int, Entry)] = [],
) -> Forecast {
  rows = layers.map(layer => "{name},{layer}\n").join("")
  points = {
    terrain = patch.parse_terrain("point,slope_deg,shade,drift\n{name},0,0,1\n")
    patch.parse_layers("point,kind,formed,thickness_cm\n{rows}", terrain, date_of(0))
  } catch e {
    panic("{e.message}")
  }

  forecast.run(points[0], Map.of_pairs(log), weather_of(skies), sunless, min_age)
}
