import ./field_log { Entry }
import ./samples { Sky, forecast_of, walked }

const one_visit = Limits { visits: 1, points_per_visit: 9, first_day: 0, half_life_days: 2.0 }

fn outline(forecasts: [Forecast], limits: Limits) -> List<Text> {
  plan(forecasts, limits).map(visit => {
    "{visit.day} {visit.stops.map(stop => forecasts[stop.point].name).join("")}"
  })
}

fn bare_ice(skies: [Sky]) -> List<Forecast> { [forecast_of(["ice,1650,900"], skies)] }

fn three_points(skies: [Sky], logs: [List<(Int, Entry)>] = [[], [], []]) -> List<Forecast> {
  [
    forecast_of(["ice,1650,900"], skies, "A", log: logs[0]),
    forecast_of(["snow,2027,9", "ice,4000 BC,900"], skies, "B", log: logs[1]),
    forecast_of(["ice,300,7"], skies, "C", log: logs[2]),
  ]
}

test "one visit goes at the end of the melt, before its finds decay" {
  expect outline(bare_ice([:heatwave, :heatwave, :heatwave, :heatwave, :frost]), Limits {
    ..one_visit,
    half_life_days: 14.0,
  }) == ["3 A"]
}

test "the visit goes before the snow comes" {
  expect outline(bare_ice([:heatwave, :snow, :frost, :frost]), one_visit) == ["0 A"]
}

test "nobody is sent out if snow falls every day" {
  expect outline(bare_ice([:sleet, :sleet, :sleet]), one_visit).is_empty()
}

test "older ice is walked first, and kept when there's no time for all" {
  forecasts = three_points([:heatwave, :heatwave])
  expect outline(forecasts, one_visit) == ["1 BCA"]
  expect outline(forecasts, Limits { ..one_visit, points_per_visit: 2 }) == ["1 BC"]
}

test "visits that would save nothing aren't used" {
  expect outline(bare_ice([:heatwave, :frost, :frost]), Limits { ..one_visit, visits: 1_000_000 })
    == ["0 A"]
}

test "no visit is planned before the first day, or without an allowance" {
  forecasts = bare_ice([:heatwave, :frost, :frost])
  expect outline(forecasts, Limits { ..one_visit, first_day: 2 }) == ["2 A"]
  expect outline(forecasts, Limits { ..one_visit, first_day: 3 }).is_empty()
  expect outline(forecasts, Limits { ..one_visit, visits: 0 }).is_empty()
  expect outline([], one_visit).is_empty()
}

test "ground is searched where old ice has melted away, and nowhere else" {
  skies: [Sky; 2] = [:heatwave, :frost]
  forecasts = [
    forecast_of(["snow,2027,1"], skies, "A"),
    forecast_of(["snow,2027,1", "ice,300,1"], skies, "B"),
  ]
  expect outline(forecasts, one_visit) == ["1 B"]
}

test "only what's left of the allowance is proposed" {
  (visits_made, expected) = each((0, 3), (2, 1), (3, 0), (4, 0))
  forecasts = bare_ice(List.filled(5, Sky.heatwave))
  expect plan(forecasts, Limits { ..one_visit, visits: 3, visits_made }).size == expected
}

// The plan after a walk on the first day, when all of the season's finds emerge.
fn plan_after(walk: Entry, skies: [Sky]) -> List<Text> {
  forecast = forecast_of(["ice,1650,1"], skies, log: [(0, walk)])
  outline([forecast], Limits { ..one_visit, first_day: 1 })
}

test "a walk on old ice or the ground picks up everything, with that day's finds" {
  expect plan_after(walked(), [:heatwave, :frost]).is_empty()
  expect plan_after(walked(0.0), [:snow, :frost]).is_empty()
}

test "a walk over a cover picks up nothing" {
  expect plan_after(walked(1.0), [:heatwave, :heatwave, :frost]) == ["2 A"]
}

// Follows each day's finds by itself, to the first walk that comes after it. If that's a walk in
// the log that picks them up, the plan saves none of them.
fn modelled_savings(visits: [Visit], forecasts: [Forecast], half_life_days: F64) -> F64 {
  var saved = 0.0
  for point, forecast in forecasts {
    walks =
      visits.filter(visit => visit.stops.any(stop => stop.point == point)).map(visit => visit.day)
    for emerged, day in forecast.days {
      walk = walks.filter(walk => walk >= emerged).min() else continue
      if forecast.days[emerged..walk].any(
        past => past.was_walked and past.evening is :old_ice | :ground
      ) {
        continue
      }

      saved += day.finds / F64(2.0).pow(F64(walk - emerged) / half_life_days)
    }
  }

  saved
}

type Few = Int where 1 <= it <= 3

test "a plan saves what it says, on separate days and in walking order" (
  skies: [Sky; 12],
  visits: Few,
  points_per_visit: Few,
) {
  forecasts = three_points(skies)
  planned = plan(forecasts, Limits { ..one_visit, visits, points_per_visit })
  expect (planned.sum(visit => visit.finds()) - modelled_savings(planned, forecasts, 2.0)).abs()
    < 1e-6
  for at in 1..planned.size { expect planned[at - 1].day < planned[at].day }
  for visit in planned {
    expect skies[visit.day] is not :snow | :sleet
    expect Set.of(visit.stops.map(stop => stop.point)).size == visit.stops.size > 0
    expect visit.stops.map(stop => -stop.finds).is_sorted()
  }
}

type Centimetres = Int where 0 <= it <= 3

test "a plan after a log saves what it says of what remains" (
  skies: [Sky; 12],
  trips: [[(Bool, Centimetres?); 5]; 3],
  visits: Few,
) {
  logs = trips.map(days => List.filled_by(days.size, at => {
    (at, Entry { is_walked: days[at].0, cover_cm: days[at].1.map(cm => F64(cm)) })
  }))

  forecasts = three_points(skies, logs)
  planned = plan(forecasts, Limits { ..one_visit, visits, first_day: 5 })
  expect (planned.sum(visit => visit.finds()) - modelled_savings(planned, forecasts, 2.0)).abs()
    < 1e-6
}

fn walk_on(day: Size, forecasts: [Forecast]) -> Visit {
  var stops = List<Stop>()
  for point, forecast in forecasts {
    if forecast.days[day].is_bare() { stops.push(Stop { point, finds: 0.0 }) }
  }

  Visit { day, stops }
}

test "an early choice is moved once the others are known" {
  // The best single day isn't one of the best two, as a search of every pair shows.
  forecasts = bare_ice([:heatwave, :heatwave, :thaw, :thaw, :heatwave])
  expect outline(forecasts, one_visit) == ["1 A"]
  expect outline(forecasts, Limits { ..one_visit, visits: 2 }) == ["0 A", "4 A"]
}

test "no visit would do better on another day" (skies: [Sky; 12], visits: Few) {
  forecasts = three_points(skies)
  planned = plan(forecasts, Limits { ..one_visit, visits })
  saved = modelled_savings(planned, forecasts, 2.0)

  // The position after the last visit stands for one that the plan left unused.
  for moved in 0..min(planned.size + 1, visits) {
    for day in 0..skies.size {
      var other = copy planned
      if moved < other.size { _ = other.remove(moved) }
      other.push(walk_on(day, forecasts))
      expect modelled_savings(other, forecasts, 2.0) <= saved * 1.001
    }
  }
}
