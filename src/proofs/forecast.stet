part of forecast

// Each frosty day leaves the same layer on top, or newer snow, and packs it only a little.
proof fn unthawed_snow_is_on_top(
  point: Point,
  days: [PointDay],
  weather: Weather,
  min_age: Int,
  fell: Int,
  at: Int,
) {
  require is_history_of(days, point, weather, min_age), is_unthawed(days, weather, fell, at)

  require every i, day in days {
    if weather.days[i].reading.temp_c <= 0.0 { day.predicted_layers == day.morning_layers }
  }

  claim days[at].morning_layers.last() is some(top) and top.density <= 450_200 + 200 * (at - fell)
  claim days[at].morning is :snow | :firn
  decreases at - fell

  if fell < at {
    unthawed_snow_is_on_top(point, days, weather, min_age, fell, at - 1)
  }
}
