// The prediction as CSV, with a row for each point and day, for a map or a spreadsheet.
import csv
import ./field_log { FieldLog }
import ./forecast { Forecast }
import ./survey { Visit }
import ./weather { Weather }

// The last column is only printed with a field log.
const header: List<Text> = [
  "point", "date", "morning", "evening", "bare", "cover_cm", "oldest_exposed", "walk_order",
  "walked",
]

// Each walk's place in its visit, counting from 1, by its point and its day.
fn walk_orders(visits: [Visit]) -> Map<(Int, Int), Int> {
  claim every visit in visits {
    every stop in visit.stops { result.has((stop.point, visit.day)) }
  }

  claim every (point, day), order in result {
    any visit in visits {
      visit.day == day and 1 <= order <= visit.stops.size and visit.stops[order - 1].point == point
    }
  }

  var orders = Map<(Int, Int), Int>()
  for visit in visits {
    for at, stop in visit.stops { orders[(stop.point, visit.day)] = at + 1 }
  }

  orders
}

pub fn sheet(visits: [Visit], forecasts: [Forecast], weather: Weather, log: FieldLog?) -> Text {
  claim terminates

  walk_order = walk_orders(visits)
  var writer = csv.Writer.for_people(',', line_ending: :lf)
  columns = if log is none { header.size - 1 } else { header.size }
  writer.write_row(header[..columns])
  for point, forecast in forecasts {
    for at, day in forecast.days {
      date = weather.days[at].date
      cells: [Text; 9] = [
        forecast.name,
        "{date}",
        day.morning.label,
        day.evening.label,
        if day.is_bare() { "yes" } else { "no" },
        day.cover_cm.to_fixed(1),
        if forecast.oldest_exposed(date) is some(formed) { "{formed}" } else { "" },
        if walk_order.get((point, at)) is some(order) { "{order}" } else { "" },
        if day.was_walked { "yes" } else { "no" },
      ]
      writer.write_row(cells[..columns])
    }
  }

  writer.take_text()
}
