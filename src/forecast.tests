import ./samples { Sky, forecast_of, measured }

fn bare_days(forecast: Forecast) -> List<Bool> { forecast.days.map(day => day.is_bare()) }

fn events(forecast: Forecast) -> List<Text> {
  forecast.exposures.map(exposure => "{exposure.date} {exposure.formed}")
}

test "old ice is exposed when its snow has melted, and is bare from the next day" {
  // 16 mm of water, less 10, plus 1 that refreezes, leaves 7 for the second day.
  forecast = forecast_of(["snow,2027,4", "ice,1650,100"], [:thaw, :thaw, :thaw])
  expect events(forecast) == ["2027-07-02 AD 1650"]
  expect bare_days(forecast) == [false, false, true]
  expect forecast.days.map(day => day.cover_cm.to_fixed(1)) == ["1.5", "0.0", "0.0"]
}

test "each older layer is listed once, even one that lasts less than a day" {
  layers = ["ice,1650,6", "ice,1650,1", "ice,300,1", "ice,1300 BC,100"]
  expect events(forecast_of(layers, [:heatwave, :heatwave, :snow, :heatwave]))
    == ["2027-07-01 AD 1650", "2027-07-02 AD 300", "2027-07-02 1300 BC"]
}

test "fresh snow covers bare ice until it has melted" {
  forecast = forecast_of(["ice,1650,100"], [:frost, :snow, :frost, :heatwave, :frost])
  expect bare_days(forecast) == [true, false, false, false, true]
  expect forecast.days[1].finds == 0.0 and forecast.days[2].finds == 0.0
}

test "a dusting covers bare ice through years of frost" {
  forecast = forecast_of(["ice,1650,100"], [Sky.snow] + List.filled(3000, Sky.frost))
  expect forecast.days.all(day => not day.is_bare())
  expect forecast.days[3000].morning == :young_ice
}

test "snow that melts on the day it falls still spoils that day" {
  day = forecast_of(["ice,1650,100"], [:sleet]).days[0]
  expect (day.morning, day.evening, day.is_bare()) == (:snow, :old_ice, false)
}

test "firn that comes out from under old ice isn't bare" {
  expect bare_days(forecast_of(["ice,1650,1", "firn,1600,100"], [:heatwave])) == [false]
}

test "ice is old from the minimum age on" {
  expect forecast_of(["ice,2017,100"], [:thaw]).days[0].evening == :old_ice
  young = forecast_of(["ice,2018,100"], [:thaw])
  expect young.days[0].evening == :young_ice and young.days[0].finds == 0.0
  expect young.exposures.is_empty()
  expect forecast_of(["ice,2018,100"], [:thaw], min_age: 9).days[0].evening == :old_ice
}

test "finds follow the ice that melts, and the square root of its age" {
  forecast =
    forecast_of(["ice,1927,5", "ice,1627,7"], [:frost, :heatwave, :heatwave, :heatwave, :thaw])
  expect forecast.days.map(day => day.finds) == [100.0, 50.0, 100.0, 40.0, 0.0]
  expect forecast.days[4].morning == :ground and forecast.days[4].is_bare()
}

test "exposures only get older, in any weather" (skies: List<Sky>) {
  layers = ["snow,2027,3", "ice,2020,1", "ice,1650,2", "firn,1600,2", "ice,300,9", "ice,90 BC,9"]
  years = forecast_of(layers, [Sky.frost] + skies).exposures.map(exposure => exposure.formed.year)
  for at in 1..years.size { expect years[at] < years[at - 1] }

  // The firn is only listed if meltwater turns it to ice. No ice is ever skipped.
  ice_years = years.filter(year => year != 1600)
  expect ice_years == [1650, 300, -89].first_items(ice_years.size)
}

test "the last of some old firn can refreeze into old ice" {
  forecast = forecast_of(["firn,1600,7", "ice,300,9"], [:heatwave])
  expect events(forecast) == ["2027-07-01 AD 1600"]
}

fn covers(forecast: Forecast) -> List<Text> { forecast.days.map(day => day.cover_cm.to_fixed(1)) }

test "a depth corrects the evening after its melt, and later days go on from there" {
  // A thaw takes 2.5 cm of this snow, and what refreezes adds no depth.
  layers = ["snow,2027,20", "ice,1650,100"]
  forecast = forecast_of(layers, [:thaw, :thaw, :thaw], log: [(0, measured(30.0))])
  expect covers(forecast) == ["30.0", "27.4", "24.8"]
  expect forecast.predicted_cm.map((day, cm) => (day, cm.to_fixed(1))) == [(0, "17.4")]
}

test "old ice that a correction uncovers is exposed that day, even in a frost" {
  layers = ["snow,2027,20", "firn,2024,20", "ice,2020,20", "ice,1927,100"]
  forecast = forecast_of(layers, [:frost, :frost, :frost], log: [(1, measured(0.0))])
  expect events(forecast) == ["2027-07-02 AD 1927"]
  expect forecast.days.map(day => day.finds) == [0.0, 100.0, 0.0]
  expect bare_days(forecast) == [false, false, true]
}

test "a depth of 0 takes no old ice, and nothing from under it" {
  layers = ["snow,2027,9", "ice,1650,1", "firn,1600,9", "ice,300,9"]
  forecast = forecast_of(layers, [:frost, :frost], log: [(0, measured(0.0)), (1, measured(0.0))])
  expect events(forecast) == ["2027-07-01 AD 1650"]
  expect forecast.days[1].evening == :old_ice
}

test "measured snow undoes no melting, exposure or finds, and lies until a thaw" {
  layers = ["ice,1650,2", "ice,300,2"]
  skies: [Sky; 4] = [:heatwave, :frost, :frost, :heatwave]
  plain = forecast_of(layers, skies)
  forecast = forecast_of(layers, skies, log: [(0, measured(5.0))])
  expect forecast.exposures == plain.exposures and forecast.days[0].finds == plain.days[0].finds
  expect forecast.days.map(day => day.evening) == [:snow, :snow, :snow, :ground]
}

test "old ice that's on top until the correction is still exposed" {
  forecast = forecast_of(["ice,1927,100"], [:frost], log: [(0, measured(5.0))])
  expect events(forecast) == ["2027-07-01 AD 1927"] and forecast.days[0].finds == 100.0
  expect bare_days(forecast) == [false]
}

test "the least depth is still a cover" {
  layers = each(["snow,2027,9", "ice,1650,9"], ["ice,1650,9", "ice,300,9"])
  forecast = forecast_of(layers, [:frost], log: [(0, measured(each(0.01, 1e-9, 5e-324)))])
  expect forecast.days[0].evening == :snow
}

// Drawn from the whole range, a depth would hardly ever be less than predicted.
table Scale | factor: F64 {
  deep      | 1.0
  shallow   | 0.001
  bare      | 0.0
}

test "each measured evening has the cover that was measured" (days: [(Sky, CoverCm?, Scale); 12]) {
  var log = List<(Int, Entry)>()
  for at, (_, depth, scale) in days {
    if depth is some(cm) { log.push((at, measured(cm * scale.factor))) }
  }

  layers = ["snow,2027,3", "ice,2020,1", "ice,1650,2", "firn,1600,2", "ice,300,9"]
  forecast = forecast_of(layers, days.map(day => day.0), log: log)
  for (at, entry) in log {
    depth = entry.cover_cm else panic("each entry has one")
    expect (forecast.days[at].cover_cm - depth).abs() < 0.01
    expect forecast.days[at].evening.is_cover == (depth > 0.0)
  }
}
