// The daily weather at the patch, with no day left out.
import time { Date }
import ./dating
import ./sheet { BadInput, Row }

// The temperature is the day's mean.
pub data Reading { temp_c: F64, precip_mm: F64, sunshine_h: F64 }
  where -90.0 <= temp_c <= 60.0, 0.0 <= precip_mm <= 900.0, 0.0 <= sunshine_h <= 24.0

pub data Day { date: Date, reading: Reading }

pub type Weather { pub readonly days: List<Day> }
  claim @days.size > 0
  claim every i, day in @days { day.date.day_number() == @days[0].date.day_number() + i }

pub fn Weather.first_date(self) -> Date { @days[0].date }

pub fn Weather.last_date(self) -> Date { @days[@days.size - 1].date }

// A run of missing days, including both ends.
pub data Gap { first: Date, last: Date }

Gap is Shown {
  fn text(self) -> Text {
    if @first == @last { "{@first}" } else { "{@first} to {@last}" }
  }
}

// Takes the readings by day number, and fails with the dates that have none.
pub fn Weather.spanning(readings: Map<Int, Reading>, first: Date, last: Date) -> Weather {
  require first.day_number() <= last.day_number()
  claim succeeds == every n in first.day_number()..last.day_number() + 1 { readings.has(n) }
  claim if succeeds {
    result.days.size == last.day_number() - first.day_number() + 1
      and result.days[0].date.day_number() == first.day_number()
      and every day in result.days {
        identical(readings.get(day.date.day_number()), some(day.reading))
      }
  }

  var days = List<Day>()
  for n in first.day_number()..last.day_number() + 1 {
    reading = readings.get(n) else fail missing(gaps(readings, first, last))
    days.push(Day { date: Date.from_day_number(n), reading })
  }

  Weather { days }
}

fn gaps(readings: Map<Int, Reading>, first: Date, last: Date) -> List<Gap> {
  var found = List<Gap>(), is_in_gap = false
  for date in first.through(last) {
    is_missing = not readings.has(date.day_number())
    if is_missing and is_in_gap {
      found[found.size - 1].last = date
    } else if is_missing {
      found.push(Gap { first: date, last: date })
    }

    is_in_gap = is_missing
  }

  found
}

fn missing(runs: [Gap]) -> BadInput {
  BadInput { message: "the weather is missing for {runs.map(gap => "{gap}").join(", ")}" }
}

// The limits lie beyond any weather on record, and catch codes for "unknown", such as -999.
fn parse_reading(row: Row) -> Reading? {
  // Each value is checked, whatever its neighbours lack.
  claim if succeeds {
    (row.lacks("temp_c") or row.number("temp_c", -90.0, 60.0) succeeds)
      and (row.lacks("precip_mm") or row.number("precip_mm", 0.0, 900.0) succeeds)
      and (row.lacks("sunshine_h") or row.number("sunshine_h", 0.0, 24.0) succeeds)
  }

  // Nothing stands in for a value that's lacking.
  claim if succeeds {
    (result is none) == (row.lacks("temp_c") or row.lacks("precip_mm") or row.lacks("sunshine_h"))
  }

  temp_c = row.optional_number("temp_c", -90.0, 60.0)
  precip_mm = row.optional_number("precip_mm", 0.0, 900.0)
  sunshine_h = row.optional_number("sunshine_h", 0.0, 24.0)
  Reading { temp_c: try temp_c, precip_mm: try precip_mm, sunshine_h: try sunshine_h }
}

// Reads rows in any order. The span defaults to the file's earliest and latest dates.
pub fn parse(text: Str, start: Date? = none, end: Date? = none) -> Weather {
  var readings = Map<Int, Reading>(), listed = Set<Date>()
  for row in sheet.rows(text, ["date", "temp_c", "precip_mm", "sunshine_h"]) {
    date =
      dating.parse_date(row.text("date")) else fail row.misfit("date", "a date such as 2027-06-30")
    if listed.has(date) { fail row.refusal("{date} is listed twice") }
    listed.add(date)

    reading = parse_reading(row) catch e { fail BadInput { message: "{e.message} on {date}" } }
    if reading is some(complete) { readings[date.day_number()] = complete }
  }

  dates = listed.keys()
  (some(earliest), some(latest)) = (dates.min(), dates.max())
    else fail BadInput { message: "there are no days" }

  // A span that lies wholly outside the file still has the one day that was asked for.
  first = start else min(earliest, end else earliest)
  last = end else max(latest, first)
  Weather.spanning(readings, first, last)
}
