const header = "date,temp_c,precip_mm,sunshine_h\n"

fn july(day: Int) -> Date { Date.of(2027, 7, day) else panic("that's a day in July") }

fn file_of(days: [Int]) -> Text { header + days.map(day => "{july(day)},{day},0,8\n").join("") }

fn refusal(text: Str, start: Date? = none, end: Date? = none) -> Text {
  _ = parse(text, start, end) catch e { return e.message }
  "accepted"
}

test "days come out in order, each with its own reading" {
  days = parse(file_of([3, 1, 2])).days
  expect days.map(day => (day.date, day.reading.temp_c))
    == [(july(1), 1.0), (july(2), 2.0), (july(3), 3.0)]
}

test "every missing day is named" {
  expect refusal(file_of([1, 3, 7, 8]))
    == "the weather is missing for 2027-07-02, 2027-07-04 to 2027-07-06"
}

test "a leap day can't be left out" {
  expect refusal("{header}2028-02-28,-5,0,0\n2028-03-01,-5,0,0\n")
    == "the weather is missing for 2028-02-29"
}

test "a day that lacks a value is missing, even at the end" {
  cells = each(",0,8", "5,,8", "5,0,", "NA,0,8", "n/a,0,8", "NaN,0,8", "5,-,8", ",,")
  expect refusal("{file_of([1])}2027-07-02,{cells}\n") == "the weather is missing for 2027-07-02"
}

test "a code for an unknown temperature isn't taken for cold" {
  expect refusal("{header}2027-07-02,-999,0,8\n")
    == "line 2: temp_c has to be a number from -90 to 60, but is \"-999\" on 2027-07-02"
}

test "an impossible value is refused outside the span, even beside a missing one" {
  (cells, complaint) = each(
    ("-999,,1", "temp_c has to be a number from -90 to 60, but is \"-999\""),
    ("NA,-1,1", "precip_mm has to be a number from 0 to 900, but is \"-1\""),
    ("5,-,25", "sunshine_h has to be a number from 0 to 24, but is \"25\""),
    (",,cloudy", "sunshine_h has to be a number from 0 to 24, but is \"cloudy\""),
    ("61,0,1", "temp_c has to be a number from -90 to 60, but is \"61\""),
  )
  expect refusal("{file_of([1])}2027-07-02,{cells}\n", end: july(1))
    == "line 3: {complaint} on 2027-07-02"
}

test "a lacking value doesn't matter outside the span, but a repeated date does" {
  expect refusal("{file_of([1])}2027-07-02,5,,1\n", end: july(1)) == "accepted"
  expect refusal("{file_of([1])}2027-07-02,,,\n2027-07-02,5,0,1\n", end: july(1))
    == "line 4: 2027-07-02 is listed twice"
}

test "a span that reaches past the file is refused" {
  file = file_of([5, 6])
  expect refusal(file, july(3), july(7))
    == "the weather is missing for 2027-07-03 to 2027-07-04, 2027-07-07"
  expect refusal(file, start: july(9)) == "the weather is missing for 2027-07-09"
  expect refusal(file, end: july(2)) == "the weather is missing for 2027-07-02"
}

test "gaps outside the span don't matter" {
  expect parse(file_of([1, 5, 6, 9]), july(5), july(6)).days.size == 2
}

test "faulty dates are refused" {
  expect refusal(file_of([1, 1])) == "line 3: 2027-07-01 is listed twice"
  expect refusal(header) == "there are no days"
  expect refusal("{header}2027-02-30,1,0,0\n")
    == "line 2: date has to be a date such as 2027-06-30, but is \"2027-02-30\""
}

test "the gaps hold exactly the days that are left out" (is_listed: [Bool; 9]) {
  var readings = Map<Int, Reading>(), absent = List<Date>()
  for at, listed in is_listed {
    reading = Reading { temp_c: 0.0, precip_mm: 0.0, sunshine_h: 0.0 }
    if listed { readings[july(at + 1).day_number()] = reading } else { absent.push(july(at + 1)) }
  }

  expect gaps(readings, july(1), july(9)).flat_map(gap => gap.first.through(gap.last)) == absent
}

type Entry = complete | lacking | left_out
type DayInJuly = Int where 1 <= it <= 9

// Reads the dates back out of a refusal.
fn named_dates(message: Str) -> List<Date> {
  runs = message.strip_prefix("the weather is missing for ") else panic("it's refused for a gap")
  runs.split(',').list().flat_map(run => {
    ends = run.words().filter_map(word => Date.parse(word))
    ends[0].through(ends[ends.size - 1])
  })
}

test "a refusal's text names just the span's days that have no whole row" (
  entries: [Entry; 9],
  one_end: DayInJuly,
  other_end: DayInJuly,
) {
  (first, last) = (min(one_end, other_end), max(one_end, other_end))
  var text = file_of([20])
  for at, entry in reverse entries {
    match entry {
      :complete => text.add("{july(at + 1)},{at + 1},0,8\n")
      :lacking => text.add("{july(at + 1)},{at + 1},,8\n")
      :left_out => {}
    }
  }

  absent = july(first).through(july(last)).filter(date => entries[date.day - 1] != :complete)
  if absent.is_empty() {
    expect parse(text, july(first), july(last)).days.map(day => day.reading.temp_c)
      == july(first).through(july(last)).map(date => F64(date.day))
  } else {
    expect named_dates(refusal(text, july(first), july(last))) == absent
  }
}
