// These tests run the real main on a simulated machine.
import server/scenarios { CommandResult, run_command, start_command, write_file }

// The text of the three files that every run needs.
pub data Files { points: Text, layers: Text, weather: Text }

// Puts the usual header, with the optional columns, above each file's rows.
pub fn Files.of_rows(points: Str, layers: Str, weather: Str) -> Files {
  Files {
    points: "point,slope_deg,aspect_deg,shade,drift\n{points}",
    layers: "point,kind,formed,thickness_cm,density_kg_m3\n{layers}",
    weather: "date,temp_c,precip_mm,sunshine_h\n{weather}",
  }
}

// Runs the scene on a machine that has the files as p.csv, l.csv and w.csv.
pub fn with_files(given: Files, scene: fn()) {
  files: [(Str, [u8]); 3] = [
    ("p.csv", given.points),
    ("l.csv", given.layers),
    ("w.csv", given.weather),
  ]
  scenarios.run(main, autostart: false, files: files, scene)
}

// A week with a snowfall in the middle. test/week.txt and test/week.csv have its answers.
pub const week = Files.of_rows(
  points: """
    Tunga,15,90,0,1
    Søkket,10,,0.5,2
    Kanten,25,180,0,0
    Fonna,5,0,0,1

    """,
  layers: """
    Tunga,snow,2027-03-01,10,450
    Tunga,ice,1650,8,
    Tunga,ice,1300 BC,200,
    Søkket,snow,2027,150,
    Søkket,ice,300,200,
    Kanten,ice,900,12,
    Fonna,firn,2025,300,

    """,
  weather: """
    2027-07-29,7,0,12
    2027-07-30,9,0,14
    2027-07-31,8,2,6
    2027-08-01,-1,12,0
    2027-08-02,-2,0,9
    2027-08-03,6,0,11
    2027-08-04,8,0,13

    """,
)

pub fn run_with(options: Str, visits: Int = 2) -> CommandResult {
  run_command("p.csv l.csv w.csv --visits={visits} {options}")
}

pub fn failure(exit_code: u8, message: Str) -> CommandResult {
  CommandResult { exit_code, stderr: "icepatch: {message}\n" }
}

pub const whole_report: Str = embed "../test/week.txt"

pub const whole_sheet: Str = embed "../test/week.csv"

test "a missing day is refused by date, and nothing is predicted" with scenarios {
  with_files(Files { ..week, weather: week.weather.replace("2027-08-02,-2,0,9\n", "") }, () => {
    expect run_with("") == failure(1, "w.csv: the weather is missing for 2027-08-02")
    expect run_with("--end 2027-08-01").exit_code == 0
    expect run_with("--start 2027-08-03 --end 2027-08-06")
      == failure(1, "w.csv: the weather is missing for 2027-08-05 to 2027-08-06")
  })
}

test "a faulty file is named" with scenarios {
  with_files(week, () => {
    expect run_command("l.csv p.csv w.csv --visits 2")
      == failure(1, "l.csv: there's no column named slope_deg")
    expect run_command("p.csv x.csv w.csv --visits 2")
      == failure(2, "\"x.csv\": no such file or folder")
    write_file("l.csv", [u8(0xF8)])
    expect run_with("") == failure(1, "l.csv: save this file as CSV in UTF-8")
  })
}

test "twelve metres of snow aren't taken for a centimetre" with scenarios {
  (separator, depth) = each((";", "1.200"), ("\t", "1,200"))
  layers = week.layers.replace(",", separator).replace("150", depth)
  with_files(Files { ..week, layers }, () => {
    expect run_with("") == failure(
      1,
      "l.csv: line 5: thickness_cm is \"{depth}\", which could mean 1.2 or 1200"
        + " (leave out the thousands separator, or round to two decimals)",
    )
  })
}

test "options are checked" with scenarios {
  option = each(
    "--points-per-visit 0",
    "--half-life 0",
    "--min-age 0",
    "--latitude 91",
    "--melt-factor 0",
    "--melt-factor nan",
    "--start 2027-08-02 --end 2027-08-01",
  )
  with_files(week, () => { expect run_with(option).exit_code == 2 })
}

test "--help gives the least value that each limit accepts" with scenarios {
  (option, least) = each(("--visits", 0), ("--points-per-visit", 1))
  with_files(week, () => {
    help = run_command("--help").stdout
    expect help.lines().first_where(line => line.contains("{option} N")) is some(line)
      and line.count("at least") == 1
      and line.contains("(at least {least})")

    files = if option == "--visits" { "p.csv l.csv w.csv" } else { "p.csv l.csv w.csv --visits=1" }
    expect run_command("{files} {option}={least}").exit_code == 0
    expect run_command("{files} {option}={least - 1}").exit_code == 2
  })
}

test "options reach the prediction" with scenarios {
  with_files(week, () => {
    expect not run_with("--min-age 500").stdout.contains("AD 1650")
    expect not run_with("--melt-factor 0.1").stdout.contains("AD 1650")
    expect not run_with("--latitude=-90").stdout.contains("1300 BC")
  })
}

pub fn visit_dates(result: CommandResult) -> List<Text> {
  lines = result.stdout.lines().filter(line => line.starts_with("Visit "))
  lines.map(line => Text(line.words().get(3) else panic("a visit has a date")))
}

test "the ends of every range can be run" with scenarios {
  thickness = each("0.01", "500000")
  option = each("--melt-factor 100 --half-life 0.1", "--melt-factor 1e-300 --half-life 36500")
  files = Files.of_rows(
    points: "A,0,360,0,100\nB,90,0,1,0\n",
    layers: """
      A,snow,9999-12-28,{thickness},10
      A,firn,1,{thickness},829.999
      A,ice,1000001 BC,{thickness},917
      B,ice,1000000 BP,{thickness},830
      """,
    weather: """
      9999-12-29,-90,900,0
      9999-12-30,60,900,24
      9999-12-31,60,0,24
      """,
  )
  with_files(files, () => {
    result = run_with("{option} --latitude=-90", 1_000_000_000)
    expect (result.exit_code, result.stderr) == (0, "")
    expect visit_dates(result).size > 0
  })
}

pub fn run_with_log(rows: Str, options: Str = "", visits: Int = 2) -> CommandResult {
  write_file("log.csv", "date,point,walked,cover_cm\n{rows}")
  run_with("--log log.csv {options}", visits)
}

test "of the options in --help that take a value, only --booked may be repeated" with scenarios {
  with_files(week, () => {
    write_file("log.csv", "date,point,walked\n")
    lines = run_command("--help").stdout.lines().filter(line => line.starts_with("  --"))
    expect lines.size >= 12
    for line in lines {
      (option, kind) = line.trim().cut_text("  ").0.cut(' ')
      given = match kind else "" {
        "" => Text(option)
        "FILE" => "{option} log.csv"
        "DATE" => "{option} 2027-08-01"
        else => "{option} 2"
      }

      files = if option == "--visits" {
        "p.csv l.csv w.csv"
      } else {
        "p.csv l.csv w.csv --visits 2"
      }

      once = run_command("{files} {given}")
      twice = run_command("{given} {files} {given.replace(" ", "=")}")
      expect once.exit_code == 0
      if kind is none or option == "--booked" {
        expect twice == once
      } else {
        expect twice is CommandResult { exit_code: 2, stdout: "", stderr, .. }
          and stderr.contains("{option} was given twice")
      }
    }
  })
}
