import time { Date }

const level = Terrain { slope_deg: 0.0, aspect_deg: none, shade: 0.0, drift: 1.0 }

fn snow_from(precip_mm: F64, temp_c: F64, terrain: Terrain = level) -> Int {
  snowfall(Reading { temp_c, precip_mm, sunshine_h: 0.0 }, terrain)
}

fn midsummer_heat(temp_c: F64, sunshine_h: F64, melt_factor: F64 = 1.0) -> Heat {
  date = Date { year: 2027, month: 6, day: 21 }
  day = Day { date, reading: Reading { temp_c, precip_mm: 0.0, sunshine_h } }
  Climate(61.6, melt_factor).heat(day, level)
}

test "snow turns to rain between 0 and 2 degrees" {
  expect [-10.0, 0.0, 1.0, 2.0, 9.0].map(temp_c => snow_from(10.0, temp_c))
    == [10_000, 10_000, 5000, 0, 0]
}

test "wind heaps snow on some points and strips others" {
  expect [0.0, 0.5, 2.0].map(drift => snow_from(10.0, -5.0, Terrain { ..level, drift }))
    == [0, 5000, 20_000]
}

test "steep slopes shed snow" {
  expect [35.0, 47.5, 60.0].map(slope_deg => snow_from(10.0, -5.0, Terrain { ..level, slope_deg }))
    == [10_000, 5000, 0]
}

test "the lightest dusting counts" { expect snow_from(0.0001, -5.0) == 1 }

test "nothing melts on a freezing day, however sunny" {
  expect midsummer_heat(each(-20.0, 0.0), 18.0) == Heat { warmth: 0, sunlight: 0 }
}

test "warmth follows the temperature, and sunlight the sunshine" {
  expect midsummer_heat(4.0, 0.0).warmth == 10_000

  // FAO 56's table gives 41.2 MJ above the air, which is 477 W/m². A quarter or three arrive.
  expect midsummer_heat(4.0, 0.0).sunlight / 1000 == 26
  expect midsummer_heat(4.0, 24.0).sunlight / 1000 == 78
  expect midsummer_heat(1.5, 24.0).sunlight / 1000 == 39
}

test "the melt factor scales both" {
  heat = midsummer_heat(4.0, 0.0, melt_factor: 2.0)
  expect (heat.warmth, heat.sunlight / 1000) == (20_000, 52)
}

test "a leap year's last day has a sun too" {
  reading = Reading { temp_c: 5.0, precip_mm: 0.0, sunshine_h: 1.0 }
  day = Day { date: Date { year: 2028, month: 12, day: 31 }, reading }
  expect Climate(61.6, 1.0).heat(day, level).sunlight > 0
}
