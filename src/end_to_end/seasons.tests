// Seasons for tests to generate: any weather and limits, on one small patch.
import time { Date }
import ../main { Files }
import ../samples { Sky }

// Long spells carry a season across months and years, and leave months out of the calendar.
pub table Spell | days: Int {
  day           | 1
  few_days      | 3
  weeks         | 40
}

pub table Opening | date: Date {
  summer          | Date { year: 2027, month: 7, day: 29 }
  new_year        | Date { year: 2027, month: 12, day: 30 }
  leap_day        | Date { year: 2028, month: 2, day: 27 }
}

pub type Allowance = Int where 0 <= it <= 5

pub type Reach = Int where 1 <= it <= 4

pub data Season {
  opening: Opening,
  spells: [(Sky, Spell); 6],
  visits: Allowance,
  points_per_visit: Reach,
  closed_days: Allowance,
}

pub fn Season.skies(self) -> List<Sky> {
  @spells.flat_map(((sky, spell)) => List.filled(spell.days, sky))
}

pub fn Season.date(self, day: Int) -> Date {
  @opening.date.plus_days(day) else panic("tests stay in the calendar")
}

// The wind keeps C clear of snow, and D has firn between its ice layers.
const mixed_points = "point,slope_deg,shade,drift\nA,5,0,1\nB,10,0.5,2\nC,25,0,0\nD,40,1,1\n"

const mixed_layers = """
  point,kind,formed,thickness_cm
  A,ice,1650,900
  B,snow,2027,9
  B,ice,4000 BC,900
  C,ice,300,12
  D,ice,2022,2
  D,ice,1650,4
  D,firn,1600,9
  D,ice,900,900

  """

pub fn Season.files(self) -> Files {
  var weather = "date,temp_c,precip_mm,sunshine_h\n"
  for at, sky in @skies() { weather.add("{@date(at)},{sky.temp_c},{sky.precip_mm},3\n") }
  Files { points: mixed_points, layers: mixed_layers, weather }
}

// Every season has at least these days.
pub type EarlyDay = Int where 0 <= it <= 5
