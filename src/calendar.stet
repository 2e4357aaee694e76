// Draws the months in which something can be searched, with a character for each point and day.
import time { YearMonth }
import unicode
import ./field_log { FieldLog }
import ./forecast { Forecast, PointDay, Surface }
import ./survey { Visit }
import ./weather { Weather }

// Two months and a point's name fit in 80 columns.
const months_per_block = 2

fn legend(log: FieldLog?) -> Text {
  walked = if log is none { "" } else { "   X walked" }
  """
    W walk it   # old ice all day   + old ice for part of the day{walked}
    . snow      : firn              - young ice   _ ground

    """
}

// Thin ice can come and go between the morning and the evening, and then only its finds show it.
// A correction may cover ice that has just come out.
fn shows_old_ice(day: PointDay) -> Bool {
  day.morning is :old_ice or day.predicted is :old_ice or day.evening is :old_ice or day.finds > 0.0
}

table symbol(morning: Surface, evening: Surface, has_old_ice: Bool) -> Str {
  :old_ice   | :old_ice or :ground | _    => "#"
  :old_ice   | _                   | _    => "+"
  _          | _                   | true => "+"
  :snow      | _                   | _    => "."
  :firn      | _                   | _    => ":"
  :young_ice | _                   | _    => "-"
  :ground    | _                   | _    => "_"
}

fn strip(month: Month, forecast: Forecast, is_walked: [Bool]) -> Text {
  claim result.size == month.days.size
  claim every column, at in month.days { (result[column] == 'W') == is_walked[at] }
  claim every column, at in month.days {
    (result[column] == 'X') == (forecast.days[at].was_walked and not is_walked[at])
  }

  var symbols = ""
  for at in month.days {
    day = forecast.days[at]
    symbols.add(
      if is_walked[at] {
        "W"
      } else if day.was_walked {
        "X"
      } else {
        symbol(day.morning, day.evening, shows_old_ice(day))
      }
    )
  }

  symbols
}

// The days of a month that the weather covers, as positions in it.
data Month { name: YearMonth, days: List<Int> }

fn months_of(weather: Weather) -> List<Month> {
  var months = List<Month>()
  for at, day in weather.days {
    if at == 0 or day.date.day == 1 { months.push(Month { name: day.date.year_month(), days: [] }) }
    months[months.size - 1].days.push(at)
  }

  months
}

// Numbers the first day shown and each fifth day, wherever there's room.
fn ruler(month: Month, weather: Weather) -> Text {
  var marks = ""
  for column, at in month.days {
    day = weather.days[at].date.day
    if column == 0 or (day % 5 == 0 and marks.size < column) {
      marks = marks.pad_end(column) + "{day}"
    }
  }

  marks
}

fn block(months: [Month], forecasts: [Forecast], walked: [List<Bool>], weather: Weather) -> Text {
  var titles: List<Text> = [""], rulers: List<Text> = [""]
  for month in months {
    titles.push("{time.month_names[month.name.month - 1]} {month.name.year}")
    rulers.push(ruler(month, weather))
  }

  var rows: List<List<Text>> = [titles, rulers]
  for point, forecast in forecasts {
    var row: List<Text> = [forecast.name]
    for month in months { row.push(strip(month, forecast, walked[point])) }
    rows.push(row)
  }

  unicode.format_table(rows, [])
}

fn is_worth_showing(day: Int, visits: [Visit], forecasts: [Forecast]) -> Bool {
  visits.any(visit => visit.day == day)
    or forecasts.any(forecast => forecast.days[day].was_walked or shows_old_ice(forecast.days[day]))
}

pub fn draw(visits: [Visit], forecasts: [Forecast], weather: Weather, log: FieldLog?) -> Text {
  claim terminates

  var months = months_of(weather)
  months.retain(month => month.days.any(day => is_worth_showing(day, visits, forecasts)))
  if months.is_empty() { return "CALENDAR\nNo old ice comes to the surface.\n" }

  walked = survey.walked_days(forecasts, visits)
  var text = "CALENDAR\n{legend(log)}"
  for year in months.chunks_by(month => month.name.year) {
    for group in year.chunks(months_per_block) {
      text.add("\n{block(group, forecasts, walked, weather)}")
    }
  }

  text
}
