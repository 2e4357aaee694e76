// The daily weather at the patch, with no day left out.
import time { Date }
import ./sheet { BadInput, Row }

// The temperature is the day's mean.
pub data Reading { temp_c: F64, precip_mm: F64, sunshine_h: F64 }
  where -90.0 <= temp_c <= 60.0, 0.0 <= precip_mm <= 900.0, 0.0 <= sunshine_h <= 24.0

pub data Day { date: Date, reading: Reading }

pub type Weather { pub readonly days: List<Day> }
  claim @days.size > 0
  claim every i, day in @days { day.date.day_number() == @days[0].date.day_number() + i }

pub fn Weather.first_date(self) -> Date { @days[0].date }

pub fn Weather.last_date(self) -> Date { @days[@days.size - 1].date }

// A run of missing days, including both ends.
pub data Gap { first: Date, last: Date }

Gap is Shown {
  fn text(self) -> Text {
    if @first == @last { "{@first}" } else { "{@first} to {@last}" }
  }
}

// Whether the runs hold just the span's days that have no reading, in order and each once.
pub spec fn are_the_gaps(runs: [Gap], readings: Map<Int, Reading>, first: Int, last: Int) -> Bool {
  (every gap in runs {
    first <= gap.first.day_number() <= gap.last.day_number() <= last
  })
    and (every at in 1..runs.size {
      runs[at - 1].last.day_number() + 1 < runs[at].first.day_number()
    })
    and every n in first..last + 1 {
      readings.has(n) != any gap in runs { gap.first.day_number() <= n <= gap.last.day_number() }
    }
}

// Takes the readings by day number, and fails with the dates that have none.
pub fn Weather.spanning(readings: Map<Int, Reading>, first: Date, last: Date) -> Weather {
  require first.day_number() <= last.day_number()
  claim succeeds == every n in first.day_number()..last.day_number() + 1 { readings.has(n) }
  claim if succeeds {
    result.days.size == last.day_number() - first.day_number() + 1
      and result.days[0].date.day_number() == first.day_number()
      and every day in result.days {
        identical(readings.get(day.date.day_number()), some(day.reading))
      }
  }

  claim if fails refusal { refusal == missing(gaps(readings, first, last)) }

  var days = List<Day>()
  for n in first.day_number()..last.day_number() + 1 {
    reading = readings.get(n) else fail missing(gaps(readings, first, last))
    days.push(Day { date: Date.from_day_number(n), reading })
  }

  Weather { days }
}

fn gaps(readings: Map<Int, Reading>, first: Date, last: Date) -> List<Gap> {
  claim are_the_gaps(result, readings, first.day_number(), last.day_number())

  var found = List<Gap>(), is_in_gap = false
  for at, date in first.through(last) {
    invariant are_the_gaps(found, readings, first.day_number(), first.day_number() + at - 1)
    invariant is_in_gap
      == (found.last() is some(gap) and gap.last.day_number() == first.day_number() + at - 1)
    invariant every gap in found {
      is_in_gap or gap.last.day_number() < first.day_number() + at - 1
    }

    is_missing = not readings.has(date.day_number())
    if is_missing and is_in_gap {
      found[found.size - 1].last = date
    } else if is_missing {
      found.push(Gap { first: date, last: date })
    }

    is_in_gap = is_missing
  }

  found
}

fn missing(runs: [Gap]) -> BadInput {
  BadInput { message: "the weather is missing for {runs.map(gap => "{gap}").join(", ")}" }
}

// The limits lie beyond any weather on record, and catch codes for "unknown", such as -999.
fn parse_reading(row: Row) -> Reading? {
  // Each value is checked, whatever its neighbours lack.
  claim if succeeds {
    (row.lacks("temp_c") or row.number("temp_c", -90.0, 60.0) succeeds)
      and (row.lacks("precip_mm") or row.number("precip_mm", 0.0, 900.0) succeeds)
      and (row.lacks("sunshine_h") or row.number("sunshine_h", 0.0, 24.0) succeeds)
  }

  // Nothing stands in for a value that's lacking.
  claim if succeeds {
    (result is none) == (row.lacks("temp_c") or row.lacks("precip_mm") or row.lacks("sunshine_h"))
  }

  claim if succeeds and result is some(reading) {
    reading.temp_c == row.number("temp_c", -90.0, 60.0)
      and reading.precip_mm == row.number("precip_mm", 0.0, 900.0)
      and reading.sunshine_h == row.number("sunshine_h", 0.0, 24.0)
  }

  temp_c = row.optional_number("temp_c", -90.0, 60.0)
  precip_mm = row.optional_number("precip_mm", 0.0, 900.0)
  sunshine_h = row.optional_number("sunshine_h", 0.0, 24.0)
  Reading { temp_c: try temp_c, precip_mm: try precip_mm, sunshine_h: try sunshine_h }
}

// The dates in a file, and by day number, the readings of those that lack no value.
data Listing { dates: Set<Date>, readings: Map<Int, Reading> }

// Whether the listing has the row's date, with just what the row gives for it.
spec fn Listing.has_row(self, row: Row) -> Bool {
  row.date("date") returns date
    and parse_reading(row) returns reading
    and @dates.has(date)
    and identical(@readings.get(date.day_number()), reading)
}

fn listing_of(rows: [Row]) -> Listing {
  claim if succeeds {
    every row in rows { result.has_row(row) }
  }

  // No date or reading is made up.
  claim if succeeds {
    (every date in result.dates {
      any row in rows { row.date("date") returns given and given == date }
    })
      and every n, _ in result.readings {
        any date in result.dates { date.day_number() == n }
      }
  }

  var listing = Listing { dates: Set(), readings: Map() }
  for at, row in rows {
    invariant every past in rows[..at] { listing.has_row(past) }
    invariant every date in listing.dates {
      any past in rows { past.date("date") returns given and given == date }
    }

    invariant every n, _ in listing.readings {
      any date in listing.dates { date.day_number() == n }
    }

    date = row.date("date")
    if listing.dates.has(date) { fail row.refusal("{date} is listed twice") }
    listing.dates.add(date)

    reading = parse_reading(row) catch e { fail BadInput { message: "{e.message} on {date}" } }
    if reading is some(complete) { listing.readings[date.day_number()] = complete }
  }

  listing
}

fn read_listing(text: Str) -> Listing {
  listing_of(sheet.rows(text, ["date", "temp_c", "precip_mm", "sunshine_h"]))
}

pub fn is_in_order(start: Date?, end: Date?) -> Bool {
  if (start, end) is (some(first), some(last)) { first <= last } else { true }
}

// Returns the first and last days to predict, or none if the file has no dates.
fn span_of(dates: Set<Date>, start: Date?, end: Date?) -> (Date, Date)? {
  proved require is_in_order(start, end)
  claim (result is none) == dates.is_empty()
  claim if result is some((first, last)) { first <= last }

  // A day that's given is used. Otherwise the span reaches just as far as the file, so a day at
  // either end can't be dropped for lacking a value.
  claim if result is some((first, _)) {
    if start is some(given) {
      first == given
    } else {
      (dates.has(first) or end == first) and every date in dates { first <= date }
    }
  }

  claim if result is some((_, last)) {
    if end is some(given) {
      last == given
    } else {
      (dates.has(last) or start == last) and every date in dates { date <= last }
    }
  }

  listed = dates.keys()
  earliest = try listed.min()
  latest = try listed.max()

  // A span that lies wholly outside the file still has the one day that was asked for.
  first = start else min(earliest, end else earliest)
  (first, end else max(latest, first))
}

// Reads rows in any order. The span defaults to the file's earliest and latest dates.
pub fn parse(text: Str, start: Date? = none, end: Date? = none) -> Weather {
  claim terminates

  proved require is_in_order(start, end)
  claim if succeeds {
    read_listing(text) returns listing
      and span_of(listing.dates, start, end) == (result.first_date(), result.last_date())
      and every day in result.days {
        identical(listing.readings.get(day.date.day_number()), some(day.reading))
      }
  }

  // A file that can be read is refused only for missing days, and then they're named.
  claim if fails refusal
      and read_listing(text) returns listing
      and span_of(listing.dates, start, end) is some((first, last)) {
    refusal == missing(gaps(listing.readings, first, last))
      and any n in first.day_number()..last.day_number() + 1 { not listing.readings.has(n) }
  }

  listing = read_listing(text)
  (first, last) = span_of(listing.dates, start, end)
    else fail BadInput { message: "there are no days" }
  Weather.spanning(listing.readings, first, last)
}
