// What the command prints: the report, its calendar and --csv.
import time
import server/scenarios { CommandResult, start_command, write_file }
import ../climate { Climate }
import ../forecast { Forecast }
import ../main { Files, run_with, visit_dates, week, whole_report, whole_sheet, with_files }
import ../patch
import ../printed { Walk }
import ../survey { Limits }
import ../weather
import ./seasons { Season }

test "a week's report" with scenarios {
  with_files(week, () => {
    expect run_with("") == CommandResult { stdout: whole_report }
  })
}

test "the same week as CSV" with scenarios {
  with_files(week, () => {
    expect run_with("--csv") == CommandResult { stdout: whole_sheet }
  })
}

test "a point's name can't run as a formula, or garble the report" with scenarios {
  points = week.points.replace("Fonna", "=1+1").replace("Tunga", "\u{1b}[2J")
  layers = week.layers.replace("Fonna", "=1+1").replace("Tunga", "\u{1b}[2J")
  with_files(Files { ..week, points, layers }, () => {
    expect run_with("--csv").stdout.contains("'=1+1")
    expect run_with("") is CommandResult { exit_code: 0, stdout, .. }
      and not stdout.contains("\u{1b}")
  })
}

test "an empty plan says why" with scenarios {
  with_files(week, () => {
    expect run_with("", 0).stdout.contains("No visit is proposed: the allowance is 0.\n")
    expect run_with("--min-age 9000").stdout.contains("No visit is proposed: no point with finds")
  })
}

test "a season in which no old ice comes out has no plan and no calendar" with scenarios {
  files = Files.of_rows(
    points: "Lee,10,,0,1\n",
    layers: "Lee,snow,2027,90,\nLee,ice,400,100,\n",
    weather: "2027-08-01,6,0,8\n2027-08-02,4,0,3\n2027-08-03,1,9,0\n",
  )
  stdout = """
    1 point, from 2027-08-01 to 2027-08-03. Old ice is at least 10 years old.

    SURVEY PLAN
    No visit is proposed: no point with finds is bare for a whole day that's open to survey.

    WHEN OLDER ICE IS EXPOSED
    Point  Exposed  Ice from
    Lee    never    (at least 76.8 cm covers it)

    CALENDAR
    No old ice comes to the surface.

    """
  with_files(files, () => { expect run_with("", visits: 1) == CommandResult { stdout } })
}

test "a reader that goes away ends the tool with 141" with scenarios {
  with_files(week, () => {
    process = start_command("p.csv l.csv w.csv --visits 2")
    process.close_output()
    expect process.wait_for_exit(1m) == 141
  })
}

const example_points: Str = embed "../../example/points.csv"

const example_layers: Str = embed "../../example/layers.csv"

const example_weather: Str = embed "../../example/weather.csv"

const example_log: Str = embed "../../example/log.csv"

test "the README's example" with scenarios {
  files = Files { points: example_points, layers: example_layers, weather: example_weather }
  with_files(files, () => {
    expect visit_dates(run_with("--points-per-visit 3", 3))
      == ["2027-07-29", "2027-08-29", "2027-09-18"]
    expect run_with("--points-per-visit 3 --booked 2027-08-20", 3).stdout.contains("""
      Visit 2: Fri 2027-08-20 (3.7 °C, 0 mm, 8.6 h of sun), booked
      Order  Point   Surface  Oldest ice so far  Finds
          1  Ryggen  ground   AD 1850             0.1%
      """)

    write_file("log.csv", example_log)
    result = run_with("--points-per-visit 3 --log log.csv", 3)
    expect visit_dates(result) == ["2027-08-29", "2027-09-18"]
    expect result.stdout.contains("2 of 2 remaining visits, saving about 30.4% of the finds")
  })
}

// Predicts and plans the season without going through main.
fn Season.forecasts(self) -> List<Forecast> {
  files = @files()
  season = weather.parse(files.weather)
  points = patch.parse_layers(files.layers, patch.parse_terrain(files.points), @date(0))
  climate = Climate(61.6, 1.0)
  points.map(point => forecast.run(point, Map(), season, climate, 10))
}

fn Season.walks(self, forecasts: [Forecast]) -> List<Walk> {
  limits = Limits {
    visits: @visits,
    points_per_visit: @points_per_visit,
    first_day: @closed_days,
    half_life_days: 14.0,
  }

  var walks = List<Walk>()
  for visit in survey.plan(forecasts, limits) {
    for at, stop in visit.stops {
      walks.push(Walk { date: @date(visit.day), order: at + 1, point: forecasts[stop.point].name })
    }
  }

  walks
}

// What the calendar's legend promises for a row of --csv. Finds mean that old ice was uncovered.
fn symbol_for(entry: printed.Entry, finds: F64) -> Char {
  if entry.walk_order is not none { return 'W' }
  if entry.morning == "old ice" or entry.evening == "old ice" or finds > 0.0 {
    return if entry.is_bare { '#' } else { '+' }
  }

  match entry.morning {
    "snow" => '.'
    "firn" => ':'
    "young ice" => '-'
    else => '_'
  }
}

test "the report, the calendar and --csv all show the plan's walks" (season: Season)
    with scenarios {
  with_files(season.files(), () => {
    options =
      "--points-per-visit {season.points_per_visit} --survey-from {season.date(season.closed_days)}"
    text = run_with(options, season.visits).stdout
    sheet = run_with("{options} --csv", season.visits).stdout

    forecasts = season.forecasts()
    walks = season.walks(forecasts)
    expect printed.walks_in_plan(text) == walks
    expect printed.walks_in_sheet(sheet) == walks

    // A month is drawn whole or not at all, and never left out if it has a walk or old ice.
    entries = printed.entries_in(sheet)
    finds = forecasts.flat_map(predicted => predicted.days.map(day => day.finds))
    symbols = List.filled_by(entries.size, at => (entries[at], symbol_for(entries[at], finds[at])))
    months = Set.of(
      symbols
        .filter(((_, symbol)) => symbol is 'W' | '#' | '+')
        .map(((entry, _)) => entry.date.year_month())
    )
    drawn = symbols.filter(((entry, _)) => months.has(entry.date.year_month()))
    expect printed.calendar_in(text)
      == Map.of(drawn, ((entry, symbol)) => ((entry.point, entry.date), symbol))

    // Judged by the weather alone, snow lies on a point from its fall until it's above freezing.
    skies = season.skies()
    expect entries.size == 4 * skies.size
    for walk in walks.filter(walk => walk.point != "C") {
      day = time.days_between(season.date(0), walk.date)
      expect skies[day] is not :snow | :sleet
      expect skies[..day].last_where(sky => sky != :frost) != :snow
    }
  })
}
