import ./field_log { Entry }
import ./samples { Sky, forecast_of, walked }

const one_visit = Limits { visits: 1, points_per_visit: 9, first_day: 0, half_life_days: 2.0 }

fn outline(forecasts: [Forecast], limits: Limits) -> List<Text> {
  plan(forecasts, limits).map(visit => {
    "{visit.day} {visit.stops.map(stop => forecasts[stop.point].name).join("")}"
  })
}

fn bare_ice(skies: [Sky]) -> List<Forecast> { [forecast_of(["ice,1650,900"], skies)] }

fn three_points(skies: [Sky], logs: [List<(Int, Entry)>] = [[], [], []]) -> List<Forecast> {
  [
    forecast_of(["ice,1650,900"], skies, "A", log: logs[0]),
    forecast_of(["snow,2027,9", "ice,4000 BC,900"], skies, "B", log: logs[1]),
    forecast_of(["ice,300,7"], skies, "C", log: logs[2]),
  ]
}

test "one visit goes at the end of the melt, before its finds decay" {
  expect outline(bare_ice([:heatwave, :heatwave, :heatwave, :heatwave, :frost]), Limits {
    ..one_visit,
    half_life_days: 14.0,
  }) == ["3 A"]
}

test "the visit goes before the snow comes" {
  expect outline(bare_ice([:heatwave, :snow, :frost, :frost]), one_visit) == ["0 A"]
}

test "nobody is sent out if snow falls every day" {
  expect outline(bare_ice([:sleet, :sleet, :sleet]), one_visit).is_empty()
}

test "older ice is walked first, and kept when there's no time for all" {
  forecasts = three_points([:heatwave, :heatwave])
  expect outline(forecasts, one_visit) == ["1 BCA"]
  expect outline(forecasts, Limits { ..one_visit, points_per_visit: 2 }) == ["1 BC"]
}

test "visits that would save nothing aren't used" {
  expect outline(bare_ice([:heatwave, :frost, :frost]), Limits { ..one_visit, visits: 1_000_000 })
    == ["0 A"]
}

test "no visit is planned before the first day, or without an allowance" {
  forecasts = bare_ice([:heatwave, :frost, :frost])
  expect outline(forecasts, Limits { ..one_visit, first_day: 2 }) == ["2 A"]
  expect outline(forecasts, Limits { ..one_visit, first_day: 3 }).is_empty()
  expect outline(forecasts, Limits { ..one_visit, visits: 0 }).is_empty()
  expect outline([], one_visit).is_empty()
}

test "ground is searched where old ice has melted away, and nowhere else" {
  skies: [Sky; 2] = [:heatwave, :frost]
  forecasts = [
    forecast_of(["snow,2027,1"], skies, "A"),
    forecast_of(["snow,2027,1", "ice,300,1"], skies, "B"),
  ]
  expect outline(forecasts, one_visit) == ["1 B"]
}

test "only what's left of the allowance is proposed" {
  (visits_made, expected) = each((0, 3), (2, 1), (3, 0), (4, 0))
  forecasts = bare_ice(List.filled(5, Sky.heatwave))
  expect plan(forecasts, Limits { ..one_visit, visits: 3, visits_made }).size == expected
}

// The plan after a walk on the first day, when all of the season's finds emerge.
fn plan_after(walk: Entry, skies: [Sky]) -> List<Text> {
  forecast = forecast_of(["ice,1650,1"], skies, log: [(0, walk)])
  outline([forecast], Limits { ..one_visit, first_day: 1 })
}

test "a walk on old ice or the ground picks up everything, with that day's finds" {
  expect plan_after(walked(), [:heatwave, :frost]).is_empty()
  expect plan_after(walked(0.0), [:snow, :frost]).is_empty()
}

test "a walk over a cover picks up nothing" {
  expect plan_after(walked(1.0), [:heatwave, :heatwave, :frost]) == ["2 A"]
}

// Follows each day's finds by itself, to the first walk that comes after it. If that's a walk in
// the log that picks them up, the plan saves none of them.
fn modelled_savings(visits: [Visit], forecasts: [Forecast], half_life_days: F64) -> F64 {
  var saved = 0.0
  for point, forecast in forecasts {
    walks =
      visits.filter(visit => visit.stops.any(stop => stop.point == point)).map(visit => visit.day)
    for emerged, day in forecast.days {
      walk = walks.filter(walk => walk >= emerged).min() else continue
      if forecast.days[emerged..walk].any(
        past => past.was_walked and past.evening is :old_ice | :ground
      ) {
        continue
      }

      saved += day.finds / F64(2.0).pow(F64(walk - emerged) / half_life_days)
    }
  }

  saved
}

type Few = Int where 1 <= it <= 3

test "a plan saves what it says, on separate days and in walking order" (
  skies: [Sky; 12],
  visits: Few,
  points_per_visit: Few,
) {
  forecasts = three_points(skies)
  planned = plan(forecasts, Limits { ..one_visit, visits, points_per_visit })
  expect (planned.sum(visit => visit.finds()) - modelled_savings(planned, forecasts, 2.0)).abs()
    < 1e-6
  for at in 1..planned.size { expect planned[at - 1].day < planned[at].day }
  for visit in planned {
    expect skies[visit.day] is not :snow | :sleet
    expect Set.of(visit.stops.map(stop => stop.point)).size == visit.stops.size > 0
    expect visit.stops.map(stop => -stop.finds).is_sorted()
  }
}

type Centimetres = Int where 0 <= it <= 3

test "a plan after a log saves what it says of what remains" (
  skies: [Sky; 12],
  trips: [[(Bool, Centimetres?); 5]; 3],
  visits: Few,
) {
  logs = trips.map(days => List.filled_by(days.size, at => {
    (at, Entry { is_walked: days[at].0, cover_cm: days[at].1.map(cm => F64(cm)) })
  }))

  forecasts = three_points(skies, logs)
  planned = plan(forecasts, Limits { ..one_visit, visits, first_day: 5 })
  expect (planned.sum(visit => visit.finds()) - modelled_savings(planned, forecasts, 2.0)).abs()
    < 1e-6
}

// A visit to every point that's bare on that day, whatever the limit on points.
fn walk_everywhere(day: Size, forecasts: [Forecast]) -> Visit {
  var stops = List<Stop>()
  for point, forecast in forecasts {
    if forecast.days[day].is_bare() { stops.push(Stop { point, finds: 0.0 }) }
  }

  Visit { day, stops }
}

test "an early choice is moved once the others are known" {
  // The best single day isn't one of the best two, as a search of every pair shows.
  forecasts = bare_ice([:heatwave, :heatwave, :thaw, :thaw, :heatwave])
  expect outline(forecasts, one_visit) == ["1 A"]
  expect outline(forecasts, Limits { ..one_visit, visits: 2 }) == ["0 A", "4 A"]
}

test "no visit would do better on another day" (skies: [Sky; 12], visits: Few) {
  forecasts = three_points(skies)
  planned = plan(forecasts, Limits { ..one_visit, visits })
  saved = modelled_savings(planned, forecasts, 2.0)

  // The position after the last visit stands for one that the plan left unused.
  for moved in 0..min(planned.size + 1, visits) {
    for day in 0..skies.size {
      var other = copy planned
      if moved < other.size { _ = other.remove(moved) }
      other.push(walk_everywhere(day, forecasts))
      expect modelled_savings(other, forecasts, 2.0) <= saved * 1.001
    }
  }
}

test "a booked day is kept, and the other visits go before or after it" {
  forecasts = bare_ice(List.filled(4, Sky.heatwave))
  limits = Limits { ..one_visit, visits: 2, half_life_days: 14.0 }
  expect outline(forecasts, Limits { ..limits, booked_days: [1] }) == ["1 A", "3 A"]
  expect outline(forecasts, Limits { ..limits, booked_days: [3] }) == ["0 A", "3 A"]
}

test "a booked day under snow uses a visit, and has no walk" {
  forecasts = bare_ice([:heatwave, :snow, :frost])
  expect outline(forecasts, Limits { ..one_visit, booked_days: [2] }) == ["2 "]
  expect outline(forecasts, Limits { ..one_visit, visits: 2, booked_days: [1] }) == ["0 A", "1 "]
}

test "a booked day takes other points once an earlier visit has cleared its best one" {
  skies: [Sky; 3] = [:heatwave, :frost, :frost]
  forecasts = [forecast_of(["ice,4000 BC,1"], skies, "A"), forecast_of(["ice,1900,1"], skies, "B")]
  limits = Limits { ..one_visit, points_per_visit: 1, booked_days: [2] }
  expect outline(forecasts, limits) == ["2 A"]
  expect outline(forecasts, Limits { ..limits, visits: 2 }) == ["0 A", "2 B"]
}

type Spare = Int where 0 <= it <= 2
type SampleDay = Int where 0 <= it <= 11

fn booking(days: [SampleDay], spare: Spare, points_per_visit: Size) -> Limits {
  booked_days = Set.of(days.map(day => Size(day))).keys().sorted()
  Limits { ..one_visit, visits: booked_days.size + spare, points_per_visit, booked_days }
}

test "a plan around booked days has them all, saves what it says, and wastes none" (
  skies: [Sky; 12],
  days: [SampleDay; 3],
  count: Few,
  spare: Spare,
  points_per_visit: Few,
) {
  forecasts = three_points(skies)
  limits = booking(days[..count], spare, points_per_visit)
  planned = plan(forecasts, limits)
  saved = modelled_savings(planned, forecasts, 2.0)
  expect (planned.sum(visit => visit.finds()) - saved).abs() < 1e-6
  expect planned.size <= limits.visits
  expect planned.map(visit => visit.day).filter(day => limits.is_booked(day)) == limits.booked_days

  // No booked day would do better with other points, nor any other visit on another day.
  for at, visit in planned {
    expect visit.stops.size <= points_per_visit
    expect visit.stops.map(stop => -stop.finds).is_sorted()
    for day in 0..skies.size {
      if day != visit.day
          and (limits.is_booked(visit.day) or planned.any(taken => taken.day == day)) {
        continue
      }

      for walk in possible_visits(day, forecasts, points_per_visit) {
        var other = copy planned
        other[at] = walk
        expect modelled_savings(other, forecasts, 2.0) <= saved * 1.001
      }
    }
  }
}

// Every way to walk as many of that day's bare points as the team can.
fn possible_visits(day: Size, forecasts: [Forecast], points_per_visit: Size) -> List<Visit> {
  bare = walk_everywhere(day, forecasts).stops
  var choices: List<List<Stop>> = [[]]
  for stop in bare { choices.append(choices.map(stops => stops + [stop])) }
  choices
    .filter(stops => stops.size == min(points_per_visit, bare.size))
    .map(stops => Visit { day, stops })
}

test "a booked day gives up its best point to an earlier visit, if the whole plan gains" {
  // Having given A to the booked day and B to the day after, no single move would help.
  skies: [Sky; 4] = [:heatwave, :heatwave, :frost, :frost]
  forecasts = [
    forecast_of(["ice,4000 BC,1"], skies, "A"),
    forecast_of(["snow,2027,14", "ice,1650,1"], skies, "B"),
  ]
  limits = Limits {
    ..one_visit,
    visits: 2,
    points_per_visit: 1,
    booked_days: [2],
    half_life_days: 14.0,
  }

  expect outline(forecasts, limits) == ["0 A", "2 B"]
}

test "the earlier of two booked days leaves a point that the later can reach" {
  // After the first day, snow covers B and not A.
  forecasts = [
    forecast_of(["ice,4000 BC,1"], [:heatwave, :frost], "A"),
    forecast_of(["ice,1650,1"], [:heatwave, :snow], "B"),
  ]
  limits = Limits {
    ..one_visit,
    visits: 2,
    points_per_visit: 1,
    booked_days: [0, 1],
    half_life_days: 14.0,
  }

  expect outline(forecasts, limits) == ["0 B", "1 A"]
}

test "with a limit on points, no unused visit would add anything" (
  skies: [Sky; 8],
  days: [SampleDay; 2],
  points_per_visit: Few,
) {
  forecasts = three_points(skies)
  limits = Limits { ..booking(days.filter(day => day < 8), 0, points_per_visit), visits: 8 }
  planned = plan(forecasts, limits)
  saved = modelled_savings(planned, forecasts, 2.0)
  for day in 0..skies.size {
    if planned.any(visit => visit.day == day) { continue }
    expect modelled_savings(planned + [walk_everywhere(day, forecasts)], forecasts, 2.0) <= saved
  }
}

table Core | snow_cm: Int | ice: Str {
  thin     | 0            | "ice,1650,4"
  thick    | 0            | "ice,1650,900"
  ancient  | 0            | "ice,4000 BC,7"
  covered  | 9            | "ice,300,900"
}

// Points that share a core tie on every day.
fn patch_of(cores: [Core], skies: [Sky]) -> List<Forecast> {
  cores.map(core => {
    snow: List<Text> = if core.snow_cm > 0 { ["snow,2027,{core.snow_cm}"] } else { [] }
    layers = snow + [Text(core.ice)]
    forecast_of(layers.map(layer => layer[..]), skies)
  })
}

test "booking any of the proposed days saves no less" (
  skies: [Sky; 8],
  cores: [Core; 4],
  more_visits: Few,
  points_per_visit: Few,
) {
  forecasts = patch_of(cores, skies)
  limits = Limits { ..one_visit, visits: 1 + more_visits, points_per_visit }
  unbooked = plan(forecasts, limits)
  var choices: List<List<Size>> = [[]]
  for visit in unbooked { choices.append(choices.map(days => days + [visit.day])) }
  for booked_days in choices {
    booked = plan(forecasts, Limits { ..limits, booked_days })
    expect modelled_savings(booked, forecasts, 2.0)
      >= modelled_savings(unbooked, forecasts, 2.0) - 1e-9
  }
}
