// The report for people to read.
import unicode
import ./forecast { Forecast }
import ./weather { Weather }

pub fn heading(forecasts: [Forecast], weather: Weather, min_age: Int) -> Text {
  points = forecasts.size.with_noun("point", "points")
  "{points}, from {weather.first_date()} to {weather.last_date()}."
    + " Old ice is at least {min_age.with_noun("year", "years")} old.\n"
}

pub fn exposures(forecasts: [Forecast]) -> Text {
  var rows: List<List<Text>> = [["Point", "Exposed", "Ice from"]]
  for forecast in forecasts {
    if forecast.exposures.is_empty() {
      rows.push([forecast.name, "never", why_unexposed(forecast)])
    }

    for at, exposure in forecast.exposures {
      name = if at == 0 { forecast.name } else { "" }
      rows.push([name, "{exposure.date}", "{exposure.formed}"])
    }
  }

  "WHEN OLDER ICE IS EXPOSED\n{unicode.format_table(rows, [])}"
}

fn why_unexposed(forecast: Forecast) -> Text {
  if not forecast.has_old_ice_left { return "(it has no old ice)" }
  thinnest = forecast.days.map(day => day.cover_cm).min() else panic("the weather has a day")
  "(at least {thinnest.to_fixed(1)} cm covers it)"
}
