// How the command line is checked, and that its options take effect.
import server/scenarios { CommandResult, run_command, write_file }
import ../main { Files, run_with, week, with_files }

test "options are checked" with scenarios {
  option = each(
    "--points-per-visit 0",
    "--half-life 0",
    "--min-age 0",
    "--latitude 91",
    "--melt-factor 0",
    "--melt-factor nan",
    "--start 2027-08-02 --end 2027-08-01",
  )
  with_files(week, () => { expect run_with(option).exit_code == 2 })
}

test "--help gives the least value that each limit accepts" with scenarios {
  (option, least) = each(("--visits", 0), ("--points-per-visit", 1))
  with_files(week, () => {
    help = run_command("--help").stdout
    expect help.lines().first_where(line => line.contains("{option} N")) is some(line)
      and line.count("at least") == 1
      and line.contains("(at least {least})")

    files = if option == "--visits" { "p.csv l.csv w.csv" } else { "p.csv l.csv w.csv --visits=1" }
    expect run_command("{files} {option}={least}").exit_code == 0
    expect run_command("{files} {option}={least - 1}").exit_code == 2
  })
}

test "of the options in --help that take a value, only --booked may be repeated" with scenarios {
  with_files(week, () => {
    write_file("log.csv", "date,point,walked\n")
    lines = run_command("--help").stdout.lines().filter(line => line.starts_with("  --"))
    expect lines.size >= 12
    for line in lines {
      (option, kind) = line.trim().cut_text("  ").0.cut(' ')
      given = match kind else "" {
        "" => Text(option)
        "FILE" => "{option} log.csv"
        "DATE" => "{option} 2027-08-01"
        else => "{option} 2"
      }

      files = if option == "--visits" {
        "p.csv l.csv w.csv"
      } else {
        "p.csv l.csv w.csv --visits 2"
      }

      once = run_command("{files} {given}")
      twice = run_command("{given} {files} {given.replace(" ", "=")}")
      expect once.exit_code == 0
      if kind is none or option == "--booked" {
        expect twice == once
      } else {
        expect twice is CommandResult { exit_code: 2, stdout: "", stderr, .. }
          and stderr.contains("{option} was given twice")
      }
    }
  })
}

test "options reach the prediction" with scenarios {
  with_files(week, () => {
    expect not run_with("--min-age 500").stdout.contains("AD 1650")
    expect not run_with("--melt-factor 0.1").stdout.contains("AD 1650")
    expect not run_with("--latitude=-90").stdout.contains("1300 BC")
  })
}

test "--start and --end choose the days, and gaps outside them don't matter" with scenarios {
  files = Files.of_rows(
    points: "South,30,180,0,1\nNorth,30,0,0.5,1\nRim,20,90,0.2,0.4\nDrift,5,,0,2\n",
    layers: """
      South,snow,2026-10-12,6,480
      South,firn,2025,8,
      South,ice,2021,9,
      South,ice,3200 BP,200,
      North,snow,2026-10-12,6,480
      North,firn,2025,8,
      North,ice,2021,9,
      North,ice,3200 BP,200,
      Rim,ice,1650,9,
      Rim,ice,400,60,
      Drift,snow,2027,70,
      Drift,firn,2024,90,

      """,
    weather: """
      2027-08-01,9,0,12
      2027-08-03,6,0,8
      2027-08-04,7,0,10
      2027-08-05,5,0,9
      2027-08-06,8,0,11
      2027-08-07,6,0,7
      2027-08-08,7,0,12
      2027-08-09,5,0,6
      2027-08-10,-2,7,0
      2027-08-12,9,0,12

      """,
  )
  stdout = """
    4 points, from 2027-08-03 to 2027-08-10. Old ice is at least 10 years old.

    SURVEY PLAN
    1 of 1 visit, saving about 90.6% of the finds that emerge.

    Visit 1: Mon 2027-08-09 (5 °C, 0 mm, 6 h of sun)
    Order  Point  Surface  Oldest ice so far  Finds
        1  South  old ice  3200 BP            36.2%
        2  Rim    old ice  AD 400             31.4%
        3  North  old ice  3200 BP            23.0%

    WHEN OLDER ICE IS EXPOSED
    Point  Exposed     Ice from
    South  2027-08-06  3200 BP
    North  2027-08-08  3200 BP
    Rim    2027-08-03  AD 1650
           2027-08-04  AD 400
    Drift  never       (it has no old ice)

    CALENDAR
    W walk it   # old ice all day   + old ice for part of the day
    . snow      : firn              - young ice   _ ground

           August 2027
           3 5    10
    South  .:-+##W.
    North  ..:--+W.
    Rim    ######W.
    Drift  ........

    """
  with_files(files, () => {
    expect run_with("--start 2027-08-03 --end 2027-08-10", visits: 1) == CommandResult { stdout }
  })
}

test "--min-age, --latitude and --melt-factor apply together" with scenarios {
  // Unlike a log, the layers may have a column named depth_cm.
  files = Files {
    points: "point,slope_deg,aspect_deg,shade,drift\nTongue,25,135,0,1\nLee,10,,0.7,2\n",
    layers: """
      point,kind,formed,thickness_cm,depth_cm
      Tongue,snow,2027,5,0
      Tongue,ice,1650,7,5
      Tongue,ice,1300 BC,200,12
      Lee,snow,2027,32,0
      Lee,ice,400,100,32

      """,
    weather: """
      date,temp_c,precip_mm,sunshine_h
      2027-08-01,6,0,8
      2027-08-02,8,0,10
      2027-08-03,7,0,9
      2027-08-04,9,0,11
      2027-08-05,6,0,5
      2027-08-06,-2,4,0

      """,
  }

  stdout = """
    point,date,morning,evening,bare,cover_cm,oldest_exposed,walk_order
    Tongue,2027-08-01,snow,young ice,no,6.5,,
    Tongue,2027-08-02,young ice,young ice,no,2.0,,
    Tongue,2027-08-03,young ice,old ice,no,0.0,1300 BC,
    Tongue,2027-08-04,old ice,old ice,yes,0.0,1300 BC,
    Tongue,2027-08-05,old ice,old ice,yes,0.0,1300 BC,1
    Tongue,2027-08-06,snow,snow,no,4.0,1300 BC,
    Lee,2027-08-01,snow,snow,no,27.1,,
    Lee,2027-08-02,snow,snow,no,21.2,,
    Lee,2027-08-03,snow,snow,no,16.1,,
    Lee,2027-08-04,snow,snow,no,10.2,,
    Lee,2027-08-05,snow,snow,no,6.2,,
    Lee,2027-08-06,snow,snow,no,14.2,,

    """
  with_files(files, () => {
    expect run_with("--min-age 500 --latitude 69.5 --melt-factor 0.8 --csv", visits: 1)
      == CommandResult { stdout }
  })
}
