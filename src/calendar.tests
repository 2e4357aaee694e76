import ./field_log { Entry, log_of }
import ./printed
import ./samples { Sky, forecast_of, measured, walked, weather_of }
import ./survey { Stop }

fn drawn(
  layers: [Str],
  skies: [Sky],
  visits: [Visit] = [],
  log: [(Int, Entry)] = [],
) -> List<Text> {
  given: FieldLog? = if log.is_empty() { none } else { log_of(log) }
  text = draw(visits, [forecast_of(layers, skies, log: log)], weather_of(skies), given)
  text.lines().map(line => Text(line))
}

test "each kind of day has its symbol" {
  layers = ["snow,2027,1", "firn,2025,2", "ice,2020,10", "ice,1650,10"]
  skies: [Sky; 10] = [
    :thaw,
    :thaw,
    :heatwave,
    :heatwave,
    :frost,
    :sleet,
    :thaw,
    :heatwave,
    :heatwave,
    :frost,
  ]
  visit = Visit { day: 6, stops: [Stop { point: 0, finds: 1.0 }] }
  expect drawn(layers, skies, [visit]).last_items(3)
    == ["   July 2027", "   1   5    10", "A  .:-+#+W##_"]
}

test "months under snow are left out" {
  skies = List.filled(33, Sky.frost) + [Sky.heatwave, Sky.snow] + List.filled(60, Sky.frost)
  expect drawn(["snow,2027,1", "ice,1650,90"], skies)[4..] == [
    "   August 2027",
    "   1   5    10   15   20   25   30",
    "A  ..+............................",
  ]
}

test "a month is drawn for a walk on bare ground, or for old ice that's gone by evening" {
  skies = [Sky.heatwave] + List.filled(31, Sky.frost)
  visit = Visit { day: 31, stops: [Stop { point: 0, finds: 1.0 }] }
  july = "A  #{"_".repeat(30)}"
  expect drawn(["ice,1650,1"], skies).last() == july
  expect drawn(["ice,1650,1"], skies, [visit]).last() == "{july}  W"
}

test "old ice that comes out and melts away within a day is shown" {
  layers = ["snow,2027,1", "ice,1300 BC,2"]
  expect drawn(layers, [:frost, :heatwave, :frost]).last() == "A  .+_"
}

test "a season with no old ice has no months" {
  expect drawn(["snow,2027,90", "ice,1650,90"], [:thaw])
    == ["CALENDAR", "No old ice comes to the surface."]
}

test "a logged walk is marked and has its month drawn, but a depth alone doesn't" {
  log = [(1, walked()), (2, measured(80.0)), (31, measured(70.0))]
  expect drawn(["snow,2027,90", "ice,1650,90"], List.filled(32, Sky.frost), log: log)[1..] == [
    "W walk it   # old ice all day   + old ice for part of the day   X walked",
    ". snow      : firn              - young ice   _ ground",
    "",
    "   July 2027",
    "   1   5    10   15   20   25   30",
    "A  .X.............................",
  ]
}

test "an exposure with no finds is shown, though a correction covers it" {
  // The last of the firn refreezes into old ice on the second day.
  layers = ["ice,1650,5", "firn,1600,7", "ice,300,9"]
  skies: [Sky; 3] = [:heatwave, :heatwave, :frost]
  log = [(1, measured(5.0))]
  forecast = forecast_of(layers, skies, log: log)
  expect forecast.exposures.last()?.date == samples.date_of(1) and forecast.days[1].finds == 0.0
  expect drawn(layers, skies, log: log).last() == "A  ++."
}

type Centimetres = Int where 1 <= it <= 6

test "the calendar marks each day that exposes older ice or gives finds" (
  skies: [Sky; 12],
  depths: [Centimetres; 5],
) {
  strata = ["snow,2027", "ice,2022", "ice,1650", "firn,1600", "ice,300"]
  layers = List.filled_by(depths.size, at => "{strata[at]},{depths[at]}")
  forecast = forecast_of(layers.map(layer => layer[..]), skies)
  symbols = printed.calendar_in("\n{draw([], [forecast], weather_of(skies), log: none)}")
  for at, day in forecast.days {
    date = samples.date_of(at)
    if day.finds > 0.0 or forecast.exposures.any(exposure => exposure.date == date) {
      expect symbols.get(("A", date)) is some('#' | '+')
    }
  }
}
