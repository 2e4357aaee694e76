// Reads the program's three outputs back, as a person would. Points need one-word names in ASCII.
import time { Date }

// One point on one day of the plan. `order` counts from 1.
pub data Walk { date: Date, order: Int, point: Text }

fn date_in(text: Str) -> Date { Date.parse(text) else panic("expected a date") }

fn number_in(text: Str) -> Int { text.to_int() else panic("expected a number") }

fn first_word(text: Str) -> Str { text.cut(' ').0 }

// The lines under a heading, up to the next heading.
fn section(report: Str, heading: Str, next: Str?) -> List<Str> {
  rest = report.cut_text("\n{heading}\n").1 else panic("the report has every heading")
  (if next is some(end) { rest.cut_text("\n{end}\n").0 } else { rest }).lines()
}

pub fn walks_in_plan(report: Str) -> List<Walk> {
  var walks = List<Walk>(), date: Date? = none
  for line in section(report, "SURVEY PLAN", "WHEN OLDER ICE IS EXPOSED")[1..] {
    match line.words().list() {
      [] | ["Order", ..] | ["Nothing", "to", "walk."] => {}
      ["Visit", _, _, day, ..] => date = date_in(day)
      [order, point, ..] => walks.push(Walk {
        date: date else panic("a walk is in a visit"),
        order: number_in(order),
        point,
      })
      else => panic("expected a visit or a walk")
    }
  }

  walks
}

// A row of --csv.
pub data Entry {
  point: Text,
  date: Date,
  morning: Text,
  evening: Text,
  is_bare: Bool,
  cover_cm: F64,
  walk_order: Int?,
  was_walked: Bool,
}

pub fn entries_in(sheet: Str) -> List<Entry> {
  has_log = sheet.lines()[0].ends_with(",walked")
  sheet.lines()[1..].map(line => {
    cells = line.split(',').list()
    if cells.size != (if has_log { 9 } else { 8 }) { panic("a row has a cell for each column") }
    [point, date, morning, evening, bare, cover, _, order, ..] = cells else panic("it has 8 or 9")
    walk_order: Int? = if order == "" { none } else { number_in(order) }
    Entry {
      point,
      date: date_in(date),
      morning,
      evening,
      is_bare: bare == "yes",
      cover_cm: cover.to_float() else panic("expected a depth"),
      walk_order,
      was_walked: cells.get(8) == "yes",
    }
  })
}

pub fn walks_in_sheet(sheet: Str) -> List<Walk> {
  entries_in(sheet)
    .filter_map(entry => Walk { date: entry.date, order: try entry.walk_order, point: entry.point })
    .sorted_by(walk => (walk.date, walk.order))
}

// Dates each symbol by the title and the ruler that stand above it.
pub fn calendar_in(report: Str) -> Map<(Text, Date), Char> {
  var symbols = Map<(Text, Date), Char>()
  for block in section(report, "CALENDAR", none).split_where(line => line == "").list()[1..] {
    (titles, ruler) = (block[0], block[1])
    for at, name in time.month_names {
      column = titles.find_bytes(name) else continue
      year = number_in(first_word(titles[column + name.size + 1..]))
      first = Date.of(year, at + 1, number_in(first_word(ruler[column..])))
        else panic("the ruler begins with a day")
      for row in block[2..] {
        for offset, symbol in first_word(row[column..]).char_list() {
          date = first.plus_days(offset) else panic("tests stay in the calendar")
          symbols[(Text(first_word(row)), date)] = symbol
        }
      }
    }
  }

  symbols
}
