// Reads the command line and the three files, and prints the result.
import cli
import io
import system
import time { Date }
import ./calendar
import ./climate { Climate }
import ./daily
import ./forecast
import ./patch
import ./report
import ./sheet { BadInput }
import ./survey { Limits }
import ./weather { Weather, is_in_order }

type Years = Int where it >= 1, "has to be at least 1"
type Points = Int where 1 <= it <= 1 << 56  // Of a Size, --help would say "at least 0".
type HalfLife = F64 where 0.1 <= it <= 36_500.0, "has to be from 0.1 to 36500"
type Latitude = F64 where -90.0 <= it <= 90.0, "has to be from -90 to 90"
type Factor = F64 where 0.0 < it <= 100.0, "has to be above 0 and at most 100"

// Predicts when old ice lies bare on an ice patch, and proposes survey days.
data Options {
  points: cli.File,  // CSV of point, slope_deg, shade, drift and perhaps aspect_deg
  layers: cli.File,  // CSV of point, kind, formed, thickness_cm and perhaps density_kg_m3
  weather: cli.File,  // CSV of date, temp_c, precip_mm and sunshine_h
  visits: Size,  // the most days that the team can spend on the patch
  points_per_visit: Points?,  // the most points that it can walk in a day, if not all
  survey_from: Date?,  // propose no day before this one
  half_life: HalfLife = 14.0,  // half of the exposed objects are lost in this time
  start: Date?,  // the day when the layers were measured, if it isn't the weather's first
  end: Date?,  // the last day to predict, if it isn't the weather's last
  min_age: Years = 10,  // ice counts as old from this age
  latitude: Latitude = 61.6,  // in degrees north
  melt_factor: Factor = 1.0,  // scale all melting, to match measurements
  csv: Bool,  // print a row for each point and day, in place of the report
} where is_in_order(start, end), "--end is before --start"

Options is cli.Cli {
  points as "POINTS",
  layers as "LAYERS",
  weather as "WEATHER",
  survey_from as "--survey-from DATE",
  half_life as "--half-life DAYS",
  start as "--start DATE",
  end as "--end DATE",
  min_age as "--min-age YEARS",
  latitude as "--latitude DEGREES"
}

table Cause   | exit_code: u8 {
  refused     | 1
  unusable    | 2
  output_lost | 3
}

data Failure { cause: Cause, message: Text }

fn load<T: Owned>(path: Path, name: Str, parse: fn(Str) -> T fails BadInput) -> T {
  bytes = io.reader(path).read_all() catch e { fail Failure { cause: :unusable, message: "{e}" } }
  text = bytes.utf8()
    else fail Failure { cause: :refused, message: "{name}: save this file as CSV in UTF-8" }
  parse(text) catch e {
    fail Failure { cause: :refused, message: "{name}: {e.message}" }
  }
}

fn limits_of(options: Options, season: Weather, point_count: Size) -> Limits {
  claim if succeeds { result.visits == options.visits }

  from = max(options.survey_from else season.first_date(), season.first_date())
  if from > season.last_date() {
    fail Failure {
      cause: :refused,
      message: "--survey-from is {from}, but the prediction ends on {season.last_date()}",
    }
  }

  Limits {
    visits: options.visits,
    points_per_visit: options.points_per_visit else point_count,
    first_day: time.days_between(season.first_date(), from),
    half_life_days: options.half_life,
  }
}

fn predict(options: Options) -> Text {
  terrain = load(options.points.path(), options.points.text(), patch.parse_terrain)
  season = load(
    options.weather.path(),
    options.weather.text(),
    text => weather.parse(text, options.start, options.end),
  )
  points = load(
    options.layers.path(),
    options.layers.text(),
    text => patch.parse_layers(text, terrain, season.first_date()),
  )

  limits = limits_of(options, season, points.size)
  climate = Climate(options.latitude, options.melt_factor)
  forecasts = points.map(point => forecast.run(point, season, climate, options.min_age))
  visits = survey.plan(forecasts, limits)
  if options.csv { return daily.sheet(visits, forecasts, season) }

  [
    report.heading(forecasts, season, options.min_age),
    report.plan(visits, forecasts, season, limits),
    report.exposures(forecasts),
    calendar.draw(visits, forecasts, season),
  ].join("\n")
}

fn run(options: Options) {
  output = predict(options)
  io.with_stdout(print => print(output)) catch e {
    fail Failure { cause: :output_lost, message: "the output is incomplete: {e}" }
  }
}

fn main() -> u8 {
  options = cli.read<Options>("icepatch") catch e { return cli.report(e) }
  run(options) catch failure {
    return io.report(failure.cause.exit_code, "icepatch: {system.unquoted_line(failure.message)}")
  }

  0
}
