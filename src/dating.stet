// When a layer formed. Snow is dated to the day, and old ice to a year that may be BC.
import time { Date }

// The year before AD 1 is 0 here, and is written as 1 BC.
pub type Year = Int where -1_000_000 <= it <= 9999

// A date is printed in the way that it was given.
type Notation = exact(Date) | era | before_present

pub type Formed {
  pub readonly year: Year,
  // Days since 1970, which is what orders layers. A bare year counts as its 1 January.
  pub readonly day: Int,
  notation: Notation,
}

const radiocarbon_present = 1950
const days_in_400_years = 146_097

pub fn Formed.on(date: Date) -> Formed {
  claim result.day == date.day_number()

  Formed { year: date.year, day: date.day_number(), notation: :exact(date) }
}

pub fn Formed.in_year(year: Year) -> Formed {
  // A Date can't be BC, but the calendar repeats every 400 years.
  new_year = Date { year: year.floor_mod(400), month: 1, day: 1 }
  day = new_year.day_number() + year.floor_div(400) * days_in_400_years
  Formed { year, day, notation: :era }
}

// Reads 2027-06-30, or 30.06.2027 as a Norwegian spreadsheet writes it.
pub fn parse_date(text: Str) -> Date? {
  match text.split('.').list() {
    [day, month, year] => Date.parse("{year}-{month}-{day}")
    else => Date.parse(text)
  }
}

// Reads a date, or a year such as 1650, AD 300, 1300 BC or 3200 BP.
pub fn Formed.parse(text: Str) -> Formed? {
  if parse_date(text) is some(date) { return Formed.on(date) }

  words = text.upper_ascii()
  year = match words.words().list() {
    [digits] | ["AD", digits] | [digits, "AD" | "CE"] => try parse_era_year(digits)
    [digits, "BC" | "BCE"] => 1 - (try parse_era_year(digits))
    [digits, "BP"] => return parse_before_present(digits)
    else => return none
  }

  Formed.in_year(try Year.of(year))
}

fn parse_before_present(digits: Str) -> Formed? {
  year = try Year.of(radiocarbon_present - (try digits.parse_digits(10)))
  Formed { ..Formed.in_year(year), notation: :before_present }
}

// Neither era has a year 0.
fn parse_era_year(digits: Str) -> Int? {
  year = try digits.parse_digits(10)
  if year == 0 { none } else { year }
}

// The age in whole years, so that December's snow isn't a year old in January.
pub fn Formed.age_on(self, date: Date) -> Int {
  awaits_anniversary =
    @notation is :exact(formed) and (date.month, date.day) < (formed.month, formed.day)
  date.year - @year - (if awaits_anniversary { 1 } else { 0 })
}

pub Formed is Shown {
  fn text(self) -> Text {
    match @notation {
      :exact(date) => "{date}"
      :era => if @year >= 1 { "AD {@year}" } else { "{1 - @year} BC" }
      :before_present => "{radiocarbon_present - @year} BP"
    }
  }
}
