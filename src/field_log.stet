// What the team has walked and measured so far in the season.
import time
import ./patch { Point }
import ./sheet { OptionalColumn, Row }
import ./weather { Weather }

// The depth over the old ice in the evening, or over the ground where there's none.
pub type CoverCm = F64 where 0.0 <= it <= 10_000.0

// One point on one day.
pub data Entry { is_walked: Bool, cover_cm: CoverCm? }

// Days are positions in the weather, and points are positions in their file.
pub type FieldLog {
  pub readonly entries: List<Map<Int, Entry>>,  // By point, and then by day.
  pub readonly visit_days: Set<Int>,
  pub readonly first_open_day: Size,  // The day after the latest entry.
}
  // The visits made are just the days with a walk.
  claim every days in @entries {
    every day, entry in days {
      day < @first_open_day and if entry.is_walked { @visit_days.has(day) }
    }
  }

  claim every day in @visit_days {
    any days in @entries { days.get(day) is some(entry) and entry.is_walked }
  }

  claim @first_open_day == 0 or any days in @entries { days.has(@first_open_day - 1) }

pub fn FieldLog.empty(point_count: Size) -> FieldLog {
  claim result.entries.size == point_count and every days in result.entries { days.is_empty() }

  FieldLog { entries: List.filled(point_count, Map()), visit_days: Set(), first_open_day: 0 }
}

fn FieldLog.add(edit self, point: Size, day: Size, entry: Entry) {
  proved require point < @entries.size, not @entries[point].has(day)

  @entries[point][day] = entry
  if entry.is_walked { @visit_days.add(day) }
  @first_open_day = max(@first_open_day, day + 1)
}

fn parse_entry(row: Row) -> Entry {
  is_walked = match row.text("walked").lower_ascii() {
    "yes" => true
    "no" => false
    else => fail row.misfit("walked", "yes or no")
  }

  cover_cm = row.optional_number("cover_cm", 0.0, 10_000.0)
  if not is_walked and cover_cm is none { fail row.refusal("there's neither a walk nor a depth") }
  Entry { is_walked, cover_cm }
}

const cover_column = OptionalColumn {
  name: "cover_cm",
  clues: [:starts_with("cover"), :contains("depth"), :contains("cm")],
}

// Reads rows in any order.
pub fn parse(text: Str, points: [Point], season: Weather) -> FieldLog {
  claim terminates

  var positions = Map<Text, Size>()
  for at, point in points { positions[point.name] = at }

  var log = FieldLog.empty(points.size)
  for row in sheet.rows(text, ["date", "point", "walked"], [cover_column]) {
    name = row.text("point")
    point = positions.get(name) else fail row.refusal("there's no point named \"{name}\"")
    date = row.date("date")
    day = time.days_between(season.first_date(), date)
    if day < 0 or day >= season.days.size {
      fail row.refusal(
        "{date} is outside the predicted days, {season.first_date()} to {season.last_date()}"
      )
    }

    if log.entries[point].has(day) { fail row.refusal("{name} is listed twice on {date}") }
    log.add(point, day, parse_entry(row))
  }

  log
}
