// The report for people to read.
import unicode
import ./field_log { FieldLog }
import ./forecast { Forecast }
import ./survey { Limits, Visit }
import ./weather { Weather }

pub fn heading(forecasts: [Forecast], weather: Weather, min_age: Int) -> Text {
  claim terminates

  points = forecasts.size.with_noun("point", "points")
  "{points}, from {weather.first_date()} to {weather.last_date()}."
    + " Old ice is at least {min_age.with_noun("year", "years")} old.\n"
}

pub fn field_log(log: FieldLog, forecasts: [Forecast], weather: Weather, limits: Limits) -> Text {
  claim terminates

  summary =
    "FIELD LOG\n{limits.visits_made} of {limits.visits.with_noun("visit", "visits")} made.\n"
  var rows: List<List<Text>> = [["Date", "Point", "Walked", "Predicted cm", "Measured cm"]]
  for at, day in weather.days[..log.first_open_day] {
    for point, forecast in forecasts {
      entry = log.entries[point].get(at) else continue
      predicted_cm = forecast.predicted_cm.get(at) else panic("each logged day has a prediction")
      rows.push([
        "{day.date}",
        forecast.name,
        if entry.is_walked { "yes" } else { "no" },
        predicted_cm.to_fixed(1),
        if entry.cover_cm is some(measured_cm) { measured_cm.to_fixed(1) } else { "-" },
      ])
    }
  }

  if rows.size == 1 { return summary }
  "{summary}\n{unicode.format_table(rows, [:left, :left, :left, :right, :right])}"
}

const weekdays: [Str; 7] = ["Mon", "Tue", "Wed", "Thu", "Fri", "Sat", "Sun"]

pub fn plan(
  visits: [Visit],
  forecasts: [Forecast],
  weather: Weather,
  limits: Limits,
  log: FieldLog?,
) -> Text {
  claim terminates

  if visits.is_empty() {
    return "SURVEY PLAN\nNo visit is proposed: {why_no_visit(limits)}.\n"
  }

  emerged = survey.emerged_finds(forecasts)
  saved = if visits.all(visit => visit.stops.is_empty()) {
    "nothing"
  } else {
    "about {percent(survey.saved_finds(visits), emerged)} of the finds that emerge"
  }

  noun = if log is none { "visit" } else { "remaining visit" }
  var text = "SURVEY PLAN\n{visits.size} of {limits.visits_left().with_noun(noun, "{noun}s")},"
    + " saving {saved}.\n"
  for at, visit in visits {
    day = weather.days[visit.day]
    text.add("\nVisit {limits.visits_made + at + 1}: {weekdays[day.date.weekday() - 1]} {day.date}")
    text.add(" ({day.reading.temp_c} °C, {day.reading.precip_mm} mm,")
    text.add(" {day.reading.sunshine_h} h of sun)")
    text.add(if limits.is_booked(visit.day) { ", booked\n" } else { "\n" })
    if visit.stops.is_empty() {
      text.add("Nothing to walk.\n")
      continue
    }

    var rows: List<List<Text>> = [["Order", "Point", "Surface", "Oldest ice so far", "Finds"]]
    for order, stop in visit.stops {
      forecast = forecasts[stop.point]
      oldest = forecast.oldest_exposed(day.date) else panic("finds only come from exposed ice")
      rows.push([
        "{order + 1}",
        forecast.name,
        forecast.days[visit.day].evening.label,
        "{oldest}",
        percent(stop.finds, emerged),
      ])
    }

    text.add(unicode.format_table(rows, [:right, :left, :left, :left, :right]))
  }

  text
}

fn why_no_visit(limits: Limits) -> Str {
  if limits.visits == 0 { return "the allowance is 0" }
  if limits.visits_left() == 0 { return "the allowance is used up" }
  "no point with finds is bare for a whole day that's open to survey"
}

fn percent(part: F64, whole: F64) -> Text {
  share = 100.0 * part / whole
  if share < 0.1 { "<0.1%" } else { "{share.to_fixed(1)}%" }
}

pub fn exposures(forecasts: [Forecast]) -> Text {
  claim terminates

  var rows: List<List<Text>> = [["Point", "Exposed", "Ice from"]]
  for forecast in forecasts {
    if forecast.exposures.is_empty() {
      rows.push([forecast.name, "never", why_unexposed(forecast)])
    }

    for at, exposure in forecast.exposures {
      name = if at == 0 { forecast.name } else { "" }
      rows.push([name, "{exposure.date}", "{exposure.formed}"])
    }
  }

  "WHEN OLDER ICE IS EXPOSED\n{unicode.format_table(rows, [])}"
}

fn why_unexposed(forecast: Forecast) -> Text {
  if not forecast.has_old_ice_left { return "(it has no old ice)" }
  thinnest = forecast.days.map(day => day.cover_cm).min() else panic("the weather has a day")
  "(at least {thinnest.to_fixed(1)} cm covers it)"
}
