// Reads the command line and the files, and prints the result.
import cli
import io
import system
import ./calendar
import ./daily
import ./field_log { FieldLog }
import ./options { Options }
import ./outlook { Outlook, outlook_of }
import ./patch
import ./report
import ./sheet { BadInput }
import ./weather

table Cause   | exit_code: u8 {
  refused     | 1
  unusable    | 2
  output_lost | 3
}

data Failure { cause: Cause, message: Text }

fn load<T: Owned>(path: Path, name: Str, parse: fn(Str) -> T fails BadInput) -> T {
  bytes = io.reader(path).read_all() catch e { fail Failure { cause: :unusable, message: "{e}" } }
  text = bytes.utf8()
    else fail Failure { cause: :refused, message: "{name}: save this file as CSV in UTF-8" }
  parse(text) catch e {
    fail Failure { cause: :refused, message: "{name}: {e.message}" }
  }
}

fn predict(options: Options) -> Text {
  terrain = load(options.points.path(), options.points.text(), patch.parse_terrain)
  season = load(
    options.weather.path(),
    options.weather.text(),
    text => weather.parse(text, options.start, options.end),
  )
  points = load(
    options.layers.path(),
    options.layers.text(),
    text => patch.parse_layers(text, terrain, season.first_date()),
  )
  log: FieldLog? = if options.log is some(file) {
    load(file.path(), file.text(), text => field_log.parse(text, points, season))
  } else {
    none
  }

  // No log gives the same outlook as an empty one, but is printed differently.
  empty_log = FieldLog.empty(points.size)
  logged = log else empty_log
  Outlook { limits, forecasts, visits } = outlook_of(options, points, logged, season) catch e {
    fail Failure { cause: :refused, message: e.message }
  }

  if options.csv { return daily.sheet(visits, forecasts, season, log) }

  var sections: List<Text> = [report.heading(forecasts, season, options.min_age)]
  if log is some(given) {
    sections.push(report.field_log(given, forecasts, season, limits))
  }

  sections.push(report.plan(visits, forecasts, season, limits, log))
  sections.push(report.exposures(forecasts))
  sections.push(calendar.draw(visits, forecasts, season, log))
  sections.join("\n")
}

fn run(options: Options) {
  output = predict(options)
  io.with_stdout(print => print(output)) catch e {
    fail Failure { cause: :output_lost, message: "the output is incomplete: {e}" }
  }
}

fn main() -> u8 {
  options = cli.read<Options>("icepatch", reject_repeats: true) catch e { return cli.report(e) }
  run(options) catch failure {
    return io.report(failure.cause.exit_code, "icepatch: {system.unquoted_line(failure.message)}")
  }

  0
}
