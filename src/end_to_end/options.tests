// How the command line is checked, and that its options take effect.
import server/scenarios { CommandResult, run_command, write_file }
import ../main { run_with, week, with_files }

test "options are checked" with scenarios {
  option = each(
    "--points-per-visit 0",
    "--half-life 0",
    "--min-age 0",
    "--latitude 91",
    "--melt-factor 0",
    "--melt-factor nan",
    "--start 2027-08-02 --end 2027-08-01",
  )
  with_files(week, () => { expect run_with(option).exit_code == 2 })
}

test "--help gives the least value that each limit accepts" with scenarios {
  (option, least) = each(("--visits", 0), ("--points-per-visit", 1))
  with_files(week, () => {
    help = run_command("--help").stdout
    expect help.lines().first_where(line => line.contains("{option} N")) is some(line)
      and line.count("at least") == 1
      and line.contains("(at least {least})")

    files = if option == "--visits" { "p.csv l.csv w.csv" } else { "p.csv l.csv w.csv --visits=1" }
    expect run_command("{files} {option}={least}").exit_code == 0
    expect run_command("{files} {option}={least - 1}").exit_code == 2
  })
}

test "of the options in --help that take a value, only --booked may be repeated" with scenarios {
  with_files(week, () => {
    write_file("log.csv", "date,point,walked\n")
    lines = run_command("--help").stdout.lines().filter(line => line.starts_with("  --"))
    expect lines.size >= 12
    for line in lines {
      (option, kind) = line.trim().cut_text("  ").0.cut(' ')
      given = match kind else "" {
        "" => Text(option)
        "FILE" => "{option} log.csv"
        "DATE" => "{option} 2027-08-01"
        else => "{option} 2"
      }

      files = if option == "--visits" {
        "p.csv l.csv w.csv"
      } else {
        "p.csv l.csv w.csv --visits 2"
      }

      once = run_command("{files} {given}")
      twice = run_command("{given} {files} {given.replace(" ", "=")}")
      expect once.exit_code == 0
      if kind is none or option == "--booked" {
        expect twice == once
      } else {
        expect twice is CommandResult { exit_code: 2, stdout: "", stderr, .. }
          and stderr.contains("{option} was given twice")
      }
    }
  })
}

test "options reach the prediction" with scenarios {
  with_files(week, () => {
    expect not run_with("--min-age 500").stdout.contains("AD 1650")
    expect not run_with("--melt-factor 0.1").stdout.contains("AD 1650")
    expect not run_with("--latitude=-90").stdout.contains("1300 BC")
  })
}
