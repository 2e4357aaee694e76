fn reprinted(text: Str) -> Text {
  if Formed.parse(text) is some(formed) { "{formed}" } else { "?" }
}

test "dates and years are read as archaeologists write them" {
  expect reprinted("2026-11-03") == "2026-11-03"
  expect reprinted("03.11.2026") == "2026-11-03"
  expect reprinted("1650") == "AD 1650"
  expect reprinted("ad 300") == "AD 300"
  expect reprinted("300 CE") == "AD 300"
  expect reprinted("1300 BC") == "1300 BC"
  expect reprinted("1 BCE") == "1 BC"
  expect reprinted("3200 bp") == "3200 BP"
}

test "years BP count back from 1950" {
  (given, same) = each(("0 BP", "AD 1950"), ("1950 BP", "1 BC"), ("3200 BP", "1251 BC"))
  (some(before_present), some(in_era)) =
    (Formed.parse(given), Formed.parse(same)) else panic("both are years")
  expect (before_present.year, before_present.day) == (in_era.year, in_era.day)
}

test "what isn't clearly a date or a year is refused" {
  text = each("", "old", "0", "0 BC", "-300", "1650.5", "2026-02-30", "3.11.26", "10000")
  expect Formed.parse(text) is none
}

test "a huge year is refused" {
  expect Formed.parse("9223372036854775807 {each("BC", "BP", "AD")}") is none
}

test "what's printed reads back" (year: Year, date: Date) {
  expect Formed.parse("{Formed.in_year(year)}") == Formed.in_year(year)
  expect Formed.parse("{Formed.on(date)}") == Formed.on(date)
}

test "each year comes a year after the one before, in both eras" {
  for year in -8000..2100 {
    expect Formed.in_year(year + 1).day - Formed.in_year(year).day is 365 | 366
  }
}

test "a bare year counts as its first day" (date: Date) {
  expect Formed.in_year(date.year).day == date.day_number() - date.day_of_year() + 1
}

test "a layer is a year older on each anniversary" {
  snow = Formed.on(Date { year: 2026, month: 12, day: 31 })
  expect snow.age_on(Date { year: 2027, month: 1, day: 1 }) == 0
  expect snow.age_on(Date { year: 2027, month: 12, day: 30 }) == 0
  expect snow.age_on(Date { year: 2027, month: 12, day: 31 }) == 1
  expect Formed.in_year(1650).age_on(Date { year: 2027, month: 1, day: 1 }) == 377
}
