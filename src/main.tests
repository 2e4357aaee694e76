// Helpers that run the real main on a simulated machine. The tests that use them are in
// end_to_end/, with a file for each subject.
import server/scenarios { CommandResult, run_command, write_file }

// The text of the three files that every run needs.
pub data Files { points: Text, layers: Text, weather: Text }

// Puts the usual header, with the optional columns, above each file's rows.
pub fn Files.of_rows(points: Str, layers: Str, weather: Str) -> Files {
  Files {
    points: "point,slope_deg,aspect_deg,shade,drift\n{points}",
    layers: "point,kind,formed,thickness_cm,density_kg_m3\n{layers}",
    weather: "date,temp_c,precip_mm,sunshine_h\n{weather}",
  }
}

// Runs the scene on a machine that has the files as p.csv, l.csv and w.csv.
pub fn with_files(given: Files, scene: fn()) {
  files: [(Str, [u8]); 3] = [
    ("p.csv", given.points),
    ("l.csv", given.layers),
    ("w.csv", given.weather),
  ]
  scenarios.run(main, autostart: false, files: files, scene)
}

pub fn run_with(options: Str, visits: Int = 2) -> CommandResult {
  run_command("p.csv l.csv w.csv --visits={visits} {options}")
}

pub fn run_with_log(rows: Str, options: Str = "", visits: Int = 2) -> CommandResult {
  write_file("log.csv", "date,point,walked,cover_cm\n{rows}")
  run_with("--log log.csv {options}", visits)
}

pub fn failure(exit_code: u8, message: Str) -> CommandResult {
  CommandResult { exit_code, stderr: "icepatch: {message}\n" }
}

pub fn visit_dates(result: CommandResult) -> List<Text> {
  lines = result.stdout.lines().filter(line => line.starts_with("Visit "))
  lines.map(line => Text(line.words().get(3) else panic("a visit has a date")))
}

// A week with a snowfall in the middle. test/week.txt and test/week.csv have its answers.
pub const week = Files.of_rows(
  points: """
    Tunga,15,90,0,1
    Søkket,10,,0.5,2
    Kanten,25,180,0,0
    Fonna,5,0,0,1

    """,
  layers: """
    Tunga,snow,2027-03-01,10,450
    Tunga,ice,1650,8,
    Tunga,ice,1300 BC,200,
    Søkket,snow,2027,150,
    Søkket,ice,300,200,
    Kanten,ice,900,12,
    Fonna,firn,2025,300,

    """,
  weather: """
    2027-07-29,7,0,12
    2027-07-30,9,0,14
    2027-07-31,8,2,6
    2027-08-01,-1,12,0
    2027-08-02,-2,0,9
    2027-08-03,6,0,11
    2027-08-04,8,0,13

    """,
)

pub const whole_report: Str = embed "../test/week.txt"

pub const whole_sheet: Str = embed "../test/week.csv"
