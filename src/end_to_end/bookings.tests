// The command with --booked.
import server/scenarios { CommandResult, run_command, write_file }
import ../main { Files, failure, run_with, run_with_log, visit_dates, week, with_files }
import ../printed
import ./seasons { EarlyDay, Season }

fn booked_dates(result: CommandResult) -> List<Text> {
  headings = result.stdout.lines().filter(line => line.ends_with(", booked"))
  visit_dates(CommandResult { stdout: headings.join("\n") })
}

// Ten days with no snow.
const august_weather = """
  2027-08-01,6,0,8
  2027-08-02,7,0,9
  2027-08-03,8,0,10
  2027-08-04,9,0,11
  2027-08-05,3,2,1
  2027-08-06,4,0,3
  2027-08-07,7.5,0,9
  2027-08-08,4,0,3
  2027-08-09,3,4,1
  2027-08-10,2.5,0,2

  """

table Site | row: Str {
  tongue   | "Tongue,ice,1300 BC,200,"
  hollow   | "Hollow,ice,2200 BC,200,"
  rim      | "Rim,ice,400,200,"
  ridge    | "Ridge,ice,850,10,"
}

fn august_at(sites: [Site]) -> Files {
  Files.of_rows(
    points: sites.map(site => "{site.row.cut(',').0},10,,0,1\n").join(""),
    layers: sites.map(site => "{site.row}\n").join(""),
    weather: august_weather,
  )
}

// Which bookings are accepted.

test "booked dates come in any order, and a repeat counts once" with scenarios {
  with_files(week, () => {
    result = run_with("--booked 2027-08-04 --booked 2027-07-29 --booked 2027-08-04")
    expect booked_dates(result) == ["2027-07-29", "2027-08-04"]
    expect result == run_with("--booked 2027-07-29 --booked 2027-08-04")
    expect result
      == run_command("--booked 2027-07-29 p.csv l.csv w.csv --visits 2 --booked=2027-08-04")
  })
}

test "a booked date is written like the other options' dates" with scenarios {
  date = each("04.08.2027", "2027-02-30", "2027-08-03,2027-08-04")
  with_files(week, () => {
    expect run_with("--survey-from {date}").exit_code == 2
    expect run_with("--booked {date}").exit_code == 2
  })
}

test "booked dates outside the predicted days are refused, even if they've passed" with scenarios {
  with_files(week, () => {
    span = "the predicted days are 2027-07-30 to 2027-08-03"
    options = "--start 2027-07-30 --end 2027-08-03 --survey-from 2027-08-01 --booked 2027-08-03"
    expect run_with("{options} --booked 2027-07-29")
      == failure(1, "--booked has 2027-07-29, but {span}")
    expect run_with("{options} --booked 9999-12-31 --booked 2027-08-04 --booked 9999-12-31 --csv")
      == failure(1, "--booked has 2027-08-04, 9999-12-31, but {span}")
  })
}

test "a booked day after the last predicted one is refused" with scenarios {
  with_files(august_at([:tongue, :hollow, :rim]), () => {
    expect run_with("--booked 2027-08-04 --booked 2027-08-11", visits: 2)
      == failure(1, "--booked has 2027-08-11, but the predicted days are 2027-08-01 to 2027-08-10")
  })
}

test "more booked days than the allowance has left are refused" with scenarios {
  format = each("", "--csv")
  with_files(week, () => {
    ahead = "{format} --booked 2027-08-04 --booked 2027-07-31"
    message = "--booked has 2027-07-31, 2027-08-04 still ahead, but the allowance has"
    expect run_with(ahead, 0) == failure(1, "{message} 0 visits left")
    expect run_with(ahead, 1) == failure(1, "{message} 1 visit left")
    expect run_with(ahead, 2).exit_code == 0

    rows = "2027-07-29,Kanten,yes,\n2027-07-30,Kanten,yes,\n"
    expect run_with_log(rows, "{ahead} --booked 2027-07-29", 1)
      == failure(1, "{message} 0 visits left")
    expect run_with_log(rows, ahead, 3) == failure(1, "{message} 1 visit left")
    expect run_with_log(rows, ahead, 4).exit_code == 0
  })
}

test "a refusal of too many bookings leaves out those that have passed" with scenarios {
  files = Files.of_rows(
    points: "Tongue,10,,0,1\n",
    layers: "Tongue,ice,1300 BC,200,\n",
    weather: """
      2027-08-01,6,0,8
      2027-08-02,7,0,9
      2027-08-03,8,0,10
      2027-08-04,6,0,6
      2027-08-05,5,0,4
      2027-08-06,6,0,7
      2027-08-07,4,0,3

      """,
  )
  with_files(files, () => {
    write_file("log.csv", "date,point,walked\n2027-08-02,Tongue,yes\n")
    expect run_with(
      "--log log.csv --booked 2027-08-06 --booked 2027-08-02 --booked 2027-08-04",
      visits: 2,
    )
      == failure(
        1,
        "--booked has 2027-08-04, 2027-08-06 still ahead, but the allowance has 1 visit left",
      )
  })
}

// Booked days that have passed.

test "a booked day that has passed is ignored, and uses no visit" with scenarios {
  with_files(week, () => {
    passed = "--booked 2027-07-29 --booked 2027-07-30"
    expect run_with("{passed} --survey-from 2027-07-31", 1)
      == run_with("--survey-from 2027-07-31", 1)
    for rows in ["2027-07-30,Fonna,no,250\n", "2027-07-30,Tunga,yes,\n"] {
      expect run_with_log(rows, passed, 1) == run_with_log(rows, "", 1)
      expect booked_dates(run_with_log(rows, "{passed} --booked 2027-07-31")) == ["2027-07-31"]
    }
  })
}

test "a booked day in the log has passed, and a later one is still ahead" with scenarios {
  stdout = """
    3 points, from 2027-08-01 to 2027-08-10. Old ice is at least 10 years old.

    FIELD LOG
    1 of 2 visits made.

    Date        Point   Walked  Predicted cm  Measured cm
    2027-08-03  Tongue  yes              0.0          0.0
    2027-08-03  Hollow  yes              0.0            -

    SURVEY PLAN
    1 of 1 remaining visit, saving about 48.3% of the finds that emerge.

    Visit 2: Mon 2027-08-09 (3 °C, 4 mm, 1 h of sun), booked
    Order  Point   Surface  Oldest ice so far  Finds
        1  Rim     old ice  AD 400             18.4%
        2  Hollow  old ice  2200 BC            15.8%
        3  Tongue  old ice  1300 BC            14.0%

    WHEN OLDER ICE IS EXPOSED
    Point   Exposed     Ice from
    Tongue  2027-08-01  1300 BC
    Hollow  2027-08-01  2200 BC
    Rim     2027-08-01  AD 400

    CALENDAR
    W walk it   # old ice all day   + old ice for part of the day   X walked
    . snow      : firn              - young ice   _ ground

            August 2027
            1   5    10
    Tongue  ##X#####W#
    Hollow  ##X#####W#
    Rim     ########W#

    """
  with_files(august_at([:tongue, :hollow, :rim]), () => {
    expect run_with_log(
      "2027-08-03,Tongue,yes,0\n2027-08-03,Hollow,yes,\n",
      "--booked 2027-08-03 --booked 2027-08-09",
      visits: 2,
    ) == CommandResult { stdout }
  })
}

test "a booked day before --survey-from has passed, and one on it hasn't" with scenarios {
  stdout = """
    2 points, from 2027-08-01 to 2027-08-10. Old ice is at least 10 years old.

    SURVEY PLAN
    2 of 2 visits, saving about 89.1% of the finds that emerge.

    Visit 1: Tue 2027-08-03 (8 °C, 0 mm, 10 h of sun), booked
    Order  Point   Surface  Oldest ice so far  Finds
        1  Hollow  old ice  2200 BC            29.0%
        2  Rim     old ice  AD 400             18.0%

    Visit 2: Tue 2027-08-10 (2.5 °C, 0 mm, 2 h of sun)
    Order  Point   Surface  Oldest ice so far  Finds
        1  Hollow  old ice  2200 BC            26.0%
        2  Rim     old ice  AD 400             16.1%

    WHEN OLDER ICE IS EXPOSED
    Point   Exposed     Ice from
    Hollow  2027-08-01  2200 BC
    Rim     2027-08-01  AD 400

    CALENDAR
    W walk it   # old ice all day   + old ice for part of the day
    . snow      : firn              - young ice   _ ground

            August 2027
            1   5    10
    Hollow  ##W######W
    Rim     ##W######W

    """
  with_files(august_at([:hollow, :rim]), () => {
    expect run_with("--booked 2027-08-02 --booked 2027-08-03 --survey-from 2027-08-03", visits: 2)
      == CommandResult { stdout }
  })
}

// The plan around booked days.

test "a booked day's points are chosen within --points-per-visit" with scenarios {
  stdout = """
    3 points, from 2027-08-01 to 2027-08-10. Old ice is at least 10 years old.

    SURVEY PLAN
    1 of 1 visit, saving about 42.8% of the finds that emerge.

    Visit 1: Wed 2027-08-04 (9 °C, 0 mm, 11 h of sun), booked
    Order  Point   Surface  Oldest ice so far  Finds
        1  Hollow  old ice  2200 BC            22.7%
        2  Tongue  old ice  1300 BC            20.1%

    WHEN OLDER ICE IS EXPOSED
    Point   Exposed     Ice from
    Tongue  2027-08-01  1300 BC
    Hollow  2027-08-01  2200 BC
    Rim     2027-08-01  AD 400

    CALENDAR
    W walk it   # old ice all day   + old ice for part of the day
    . snow      : firn              - young ice   _ ground

            August 2027
            1   5    10
    Tongue  ###W######
    Hollow  ###W######
    Rim     ##########

    """
  with_files(august_at([:tongue, :hollow, :rim]), () => {
    expect run_with("--booked 2027-08-04 --points-per-visit 2", visits: 1)
      == CommandResult { stdout }
  })
}

test "another visit goes before a booked one" with scenarios {
  stdout = """
    3 points, from 2027-08-01 to 2027-08-10. Old ice is at least 10 years old.

    SURVEY PLAN
    2 of 2 visits, saving about 87.0% of the finds that emerge.

    Visit 1: Wed 2027-08-04 (9 °C, 0 mm, 11 h of sun)
    Order  Point   Surface  Oldest ice so far  Finds
        1  Hollow  old ice  2200 BC            22.7%
        2  Tongue  old ice  1300 BC            20.1%
        3  Rim     old ice  AD 400             14.1%

    Visit 2: Mon 2027-08-09 (3 °C, 4 mm, 1 h of sun), booked
    Order  Point   Surface  Oldest ice so far  Finds
        1  Hollow  old ice  2200 BC            12.0%
        2  Tongue  old ice  1300 BC            10.7%
        3  Rim     old ice  AD 400              7.5%

    WHEN OLDER ICE IS EXPOSED
    Point   Exposed     Ice from
    Tongue  2027-08-01  1300 BC
    Hollow  2027-08-01  2200 BC
    Rim     2027-08-01  AD 400

    CALENDAR
    W walk it   # old ice all day   + old ice for part of the day
    . snow      : firn              - young ice   _ ground

            August 2027
            1   5    10
    Tongue  ###W####W#
    Hollow  ###W####W#
    Rim     ###W####W#

    """
  with_files(august_at([:tongue, :hollow, :rim]), () => {
    expect run_with("--booked 2027-08-09", visits: 2) == CommandResult { stdout }
  })
}

test "--csv shows booked days as any other walks" with scenarios {
  stdout = """
    point,date,morning,evening,bare,cover_cm,oldest_exposed,walk_order
    Tongue,2027-08-01,old ice,old ice,yes,0.0,1300 BC,
    Tongue,2027-08-02,old ice,old ice,yes,0.0,1300 BC,
    Tongue,2027-08-03,old ice,old ice,yes,0.0,1300 BC,2
    Tongue,2027-08-04,old ice,old ice,yes,0.0,1300 BC,
    Tongue,2027-08-05,old ice,old ice,yes,0.0,1300 BC,
    Tongue,2027-08-06,old ice,old ice,yes,0.0,1300 BC,
    Tongue,2027-08-07,old ice,old ice,yes,0.0,1300 BC,
    Tongue,2027-08-08,old ice,old ice,yes,0.0,1300 BC,2
    Tongue,2027-08-09,old ice,old ice,yes,0.0,1300 BC,
    Tongue,2027-08-10,old ice,old ice,yes,0.0,1300 BC,
    Hollow,2027-08-01,old ice,old ice,yes,0.0,2200 BC,
    Hollow,2027-08-02,old ice,old ice,yes,0.0,2200 BC,
    Hollow,2027-08-03,old ice,old ice,yes,0.0,2200 BC,1
    Hollow,2027-08-04,old ice,old ice,yes,0.0,2200 BC,
    Hollow,2027-08-05,old ice,old ice,yes,0.0,2200 BC,
    Hollow,2027-08-06,old ice,old ice,yes,0.0,2200 BC,
    Hollow,2027-08-07,old ice,old ice,yes,0.0,2200 BC,
    Hollow,2027-08-08,old ice,old ice,yes,0.0,2200 BC,1
    Hollow,2027-08-09,old ice,old ice,yes,0.0,2200 BC,
    Hollow,2027-08-10,old ice,old ice,yes,0.0,2200 BC,

    """
  with_files(august_at([:tongue, :hollow]), () => {
    expect run_with("--booked 2027-08-08 --booked 2027-08-03 --booked 2027-08-08 --csv", visits: 2)
      == CommandResult { stdout }
  })
}

test "booking the plan's own days, or some of them, keeps its points" with scenarios {
  (last, mark) = each(("--booked 2027-08-05", ", booked"), ("", ""))
  files = Files.of_rows(
    points: "A,0,,0,1\nB,0,,0,1\nC,0,,0,1\n",
    layers: "A,ice,400,5,\nB,ice,400,100,\nC,snow,2027,20,\nC,ice,400,20,\n",
    weather: """
      2027-08-01,9,0,0
      2027-08-02,1,0,0
      2027-08-03,9,0,8
      2027-08-04,9,0,8
      2027-08-05,3,0,0

      """,
  )
  stdout = """
    3 points, from 2027-08-01 to 2027-08-05. Old ice is at least 10 years old.

    SURVEY PLAN
    3 of 3 visits, saving about 89.8% of the finds that emerge.

    Visit 1: Mon 2027-08-02 (1 °C, 0 mm, 0 h of sun), booked
    Order  Point  Surface  Oldest ice so far  Finds
        1  A      ground   AD 400             23.7%

    Visit 2: Wed 2027-08-04 (9 °C, 0 mm, 8 h of sun), booked
    Order  Point  Surface  Oldest ice so far  Finds
        1  B      old ice  AD 400             40.3%

    Visit 3: Thu 2027-08-05 (3 °C, 0 mm, 0 h of sun){mark}
    Order  Point  Surface  Oldest ice so far  Finds
        1  C      old ice  AD 400             25.8%

    WHEN OLDER ICE IS EXPOSED
    Point  Exposed     Ice from
    A      2027-08-01  AD 400
    B      2027-08-01  AD 400
    C      2027-08-04  AD 400

    CALENDAR
    W walk it   # old ice all day   + old ice for part of the day
    . snow      : firn              - young ice   _ ground

       August 2027
       1   5
    A  #W___
    B  ###W#
    C  ...+W

    """
  with_files(files, () => {
    expect run_with(
      "--points-per-visit 1 --booked 2027-08-02 --booked 2027-08-04 {last}",
      visits: 3,
    ) == CommandResult { stdout }
  })
}

// Booked days with nothing to walk.

test "a booked day is listed, and its month drawn, even if no finds ever emerge" with scenarios {
  with_files(week, () => {
    text = run_with("--min-age 9000 --booked 2027-08-02").stdout
    expect text.lines()[3..8] == [
      "1 of 2 visits, saving nothing.",
      "",
      "Visit 1: Mon 2027-08-02 (-2 °C, 0 mm, 9 h of sun), booked",
      "Nothing to walk.",
      "",
    ]
    expect text.contains("August 2027") and not text.contains("July 2027")
  })
}

test "a booked day is listed though an earlier visit leaves it nothing" with scenarios {
  stdout = """
    1 point, from 2027-08-01 to 2027-08-10. Old ice is at least 10 years old.

    SURVEY PLAN
    2 of 2 visits, saving about 96.4% of the finds that emerge.

    Visit 1: Mon 2027-08-02 (7 °C, 0 mm, 9 h of sun)
    Order  Point  Surface  Oldest ice so far  Finds
        1  Ridge  ground   AD 850             96.4%

    Visit 2: Mon 2027-08-09 (3 °C, 4 mm, 1 h of sun), booked
    Nothing to walk.

    WHEN OLDER ICE IS EXPOSED
    Point  Exposed     Ice from
    Ridge  2027-08-01  AD 850

    CALENDAR
    W walk it   # old ice all day   + old ice for part of the day
    . snow      : firn              - young ice   _ ground

           August 2027
           1   5    10
    Ridge  #W________

    """
  with_files(august_at([:ridge]), () => {
    expect run_with("--booked 2027-08-09", visits: 2) == CommandResult { stdout }
  })
}

test "a plan of one booked day may save nothing" with scenarios {
  stdout = """
    1 point, from 2027-08-01 to 2027-08-10. Old ice is at least 10 years old.

    FIELD LOG
    1 of 2 visits made.

    Date        Point  Walked  Predicted cm  Measured cm
    2027-08-04  Ridge  yes              0.0          0.0

    SURVEY PLAN
    1 of 1 remaining visit, saving nothing.

    Visit 2: Sat 2027-08-07 (7.5 °C, 0 mm, 9 h of sun), booked
    Nothing to walk.

    WHEN OLDER ICE IS EXPOSED
    Point  Exposed     Ice from
    Ridge  2027-08-01  AD 850

    CALENDAR
    W walk it   # old ice all day   + old ice for part of the day   X walked
    . snow      : firn              - young ice   _ ground

           August 2027
           1   5    10
    Ridge  ##_X______

    """
  with_files(august_at([:ridge]), () => {
    expect run_with_log("2027-08-04,Ridge,yes,0\n", "--booked 2027-08-07", visits: 2)
      == CommandResult { stdout }
  })
}

// Generated bookings.

// All that --csv says of the snow, the ice and the log.
fn prediction_in(sheet: Str) -> List<printed.Entry> {
  printed.entries_in(sheet).map(entry => printed.Entry { ..entry, walk_order: none })
}

test "with any bookings, just those ahead are booked, and only the plan changes" (
  season: Season,
  bookings: [EarlyDay?; 4],
  trip: EarlyDay?,
) with scenarios {
  dates = bookings.filter_map(day => season.date(try day))
  booked = dates.map(date => "--booked {date}").join(" ")
  rows = if trip is some(day) { "{season.date(day)},A,yes,0\n" } else { "" }
  from = season.date(season.closed_days)
  options = "--points-per-visit {season.points_per_visit} --survey-from {from}"

  has_passed = dates.filter(date => date < from or trip is some(day) and date <= season.date(day))
  ahead = Set.of(dates).difference(Set.of(has_passed)).keys().sorted().map(date => "{date}")
  visits_left = max(season.visits - rows.count("yes"), 0)
  with_files(season.files(), () => {
    result = run_with_log(rows, "{options} {booked}", season.visits)
    if ahead.size > visits_left {
      expect result is CommandResult { exit_code: 1, stdout: "", stderr, .. }
        and stderr.contains(ahead.join(", "))
      return
    }

    expect result.exit_code == 0 and booked_dates(result) == ahead
    expect visit_dates(result).is_sorted() and visit_dates(result).size <= visits_left

    sheet = run_with_log(rows, "{options} {booked} --csv", season.visits).stdout
    unbooked = run_with_log(rows, "{options} --csv", season.visits).stdout
    expect prediction_in(sheet) == prediction_in(unbooked)

    walks = printed.walks_in_sheet(sheet)
    expect printed.walks_in_plan(result.stdout) == walks
    idle = visit_dates(result).filter(date => not walks.any(walk => "{walk.date}" == date))
    expect idle.all(date => ahead.has(date))
    expect result.stdout.count(", booked\nNothing to walk.\n") == idle.size
    expect result.stdout.contains("saving nothing.") == (walks.is_empty() and not ahead.is_empty())

    symbols = printed.calendar_in(result.stdout)
    for entry in printed.entries_in(sheet) {
      expect (entry.walk_order is not none) == (symbols.get((entry.point, entry.date)) == 'W')
      expect entry.walk_order is none or entry.is_bare
    }
  })
}
