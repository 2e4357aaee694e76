import ./samples { Sky, forecast_of, weather_of }
import ./survey { Stop }

const limits = Limits { visits: 1, points_per_visit: 1, first_day: 0, half_life_days: 14.0 }

// The words of the row for a walk on that day.
fn walk_row(layers: [Str], skies: [Sky], day: Size) -> Text {
  visit = Visit { day, stops: [Stop { point: 0, finds: 0.0 }] }
  text = plan([visit], [forecast_of(layers, skies)], weather_of(skies), limits, log: none)
  (text.lines().last() else panic("the plan has a row")).words().list().join(" ")
}

test "a walk's row has what's there that evening, and nothing from later days" {
  layers = ["ice,1650,7", "ice,300,5"]
  skies: [Sky; 3] = [:heatwave, :heatwave, :heatwave]
  expect walk_row(layers, skies, 0) == "1 A old ice AD 1650 <0.1%"
  expect walk_row(layers, skies, 1) == "1 A old ice AD 300 <0.1%"
  expect walk_row(layers, skies, 2) == "1 A ground AD 300 <0.1%"
}

test "a small share isn't printed as nothing" {
  expect [0.04, 0.1, 100.0].map(part => percent(part, 100.0)) == ["<0.1%", "0.1%", "100.0%"]
}

test "ice that comes of age under the snow counts as old ice that's covered" {
  layers = ["snow,2027,90", "ice,2017-07-02,90"]
  expect why_unexposed(forecast_of(layers, [:frost])) == "(it has no old ice)"
  expect why_unexposed(forecast_of(layers, [:frost, :frost])).ends_with("cm covers it)")
}
