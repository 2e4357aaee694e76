import ./samples { Sky, forecast_of }

fn bare_days(forecast: Forecast) -> List<Bool> { forecast.days.map(day => day.is_bare()) }

fn events(forecast: Forecast) -> List<Text> {
  forecast.exposures.map(exposure => "{exposure.date} {exposure.formed}")
}

test "old ice is exposed when its snow has melted, and is bare from the next day" {
  // 16 mm of water, less 10, plus 1 that refreezes, leaves 7 for the second day.
  forecast = forecast_of(["snow,2027,4", "ice,1650,100"], [:thaw, :thaw, :thaw])
  expect events(forecast) == ["2027-07-02 AD 1650"]
  expect bare_days(forecast) == [false, false, true]
  expect forecast.days.map(day => day.cover_cm.to_fixed(1)) == ["1.5", "0.0", "0.0"]
}

test "each older layer is listed once, even one that lasts less than a day" {
  layers = ["ice,1650,6", "ice,1650,1", "ice,300,1", "ice,1300 BC,100"]
  expect events(forecast_of(layers, [:heatwave, :heatwave, :snow, :heatwave]))
    == ["2027-07-01 AD 1650", "2027-07-02 AD 300", "2027-07-02 1300 BC"]
}

test "fresh snow covers bare ice until it has melted" {
  forecast = forecast_of(["ice,1650,100"], [:frost, :snow, :frost, :heatwave, :frost])
  expect bare_days(forecast) == [true, false, false, false, true]
  expect forecast.days[1].finds == 0.0 and forecast.days[2].finds == 0.0
}

test "a dusting covers bare ice through years of frost" {
  forecast = forecast_of(["ice,1650,100"], [Sky.snow] + List.filled(3000, Sky.frost))
  expect forecast.days.all(day => not day.is_bare())
  expect forecast.days[3000].morning == :young_ice
}

test "snow that melts on the day it falls still spoils that day" {
  day = forecast_of(["ice,1650,100"], [:sleet]).days[0]
  expect (day.morning, day.evening, day.is_bare()) == (:snow, :old_ice, false)
}

test "firn that comes out from under old ice isn't bare" {
  expect bare_days(forecast_of(["ice,1650,1", "firn,1600,100"], [:heatwave])) == [false]
}

test "ice is old from the minimum age on" {
  expect forecast_of(["ice,2017,100"], [:thaw]).days[0].evening == :old_ice
  young = forecast_of(["ice,2018,100"], [:thaw])
  expect young.days[0].evening == :young_ice and young.days[0].finds == 0.0
  expect young.exposures.is_empty()
  expect forecast_of(["ice,2018,100"], [:thaw], min_age: 9).days[0].evening == :old_ice
}

test "finds follow the ice that melts, and the square root of its age" {
  forecast =
    forecast_of(["ice,1927,5", "ice,1627,7"], [:frost, :heatwave, :heatwave, :heatwave, :thaw])
  expect forecast.days.map(day => day.finds) == [100.0, 50.0, 100.0, 40.0, 0.0]
  expect forecast.days[4].morning == :ground and forecast.days[4].is_bare()
}

test "exposures only get older, in any weather" (skies: List<Sky>) {
  layers = ["snow,2027,3", "ice,2020,1", "ice,1650,2", "firn,1600,2", "ice,300,9", "ice,90 BC,9"]
  years = forecast_of(layers, [Sky.frost] + skies).exposures.map(exposure => exposure.formed.year)
  for at in 1..years.size { expect years[at] < years[at - 1] }

  // The firn is only listed if meltwater turns it to ice. No ice is ever skipped.
  ice_years = years.filter(year => year != 1600)
  expect ice_years == [1650, 300, -89].first_items(ice_years.size)
}

test "the last of some old firn can refreeze into old ice" {
  forecast = forecast_of(["firn,1600,7", "ice,300,9"], [:heatwave])
  expect events(forecast) == ["2027-07-01 AD 1600"]
}
