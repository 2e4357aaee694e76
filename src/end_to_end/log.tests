// The command with a field log. field_log.tests has more on reading one.
import time { Date }
import server/scenarios { CommandResult, write_file }
import ../main {
  Files, failure, run_with, run_with_log, visit_dates, week, whole_report, whole_sheet, with_files,
}
import ../printed
import ./seasons { EarlyDay, Season }

// Which logs are accepted.

test "a log with no rows has no table, and changes no plan" with scenarios {
  with_files(week, () => {
    expect run_with_log("").stdout
      == whole_report
        .replace(
          "SURVEY PLAN\n2 of 2 visits,",
          "FIELD LOG\n0 of 2 visits made.\n\nSURVEY PLAN\n2 of 2 remaining visits,",
        )
        .replace("part of the day", "part of the day   X walked")
    expect run_with_log("", "--csv").stdout
      == whole_sheet.replace("\n", ",no\n").replace("walk_order,no", "walk_order,walked")
  })
}

test "a faulty log is refused by file and line, and nothing is predicted" with scenarios {
  with_files(week, () => {
    expect run_with_log("2027-07-29,Tunga,yes,\n2027-08-02,Tunga,yes,\n", "--end 2027-08-01")
      == failure(
        1,
        "log.csv: line 3: 2027-08-02 is outside the predicted days, 2027-07-29 to 2027-08-01",
      )
    expect run_with("--log x.csv") == failure(2, "\"x.csv\": no such file or folder")
  })
}

test "a mistyped point, a wrong year and a repeat are refused" with scenarios {
  (rows, message) = each(
    ("2027-08-01,Tongue,yes,\n2027-08-02,Tonge,yes,\n", "line 3: there's no point named \"Tonge\""),
    (
      "2026-08-02,Tongue,yes,\n",
      "line 2: 2026-08-02 is outside the predicted days, 2027-08-01 to 2027-08-03",
    ),
    (
      "2027-08-02,Lee,no,70\n2027-08-02,Tongue,yes,\n02.08.2027,Lee,yes,\n",
      "line 4: Lee is listed twice on 2027-08-02",
    ),
  )
  files = Files.of_rows(
    points: "Tongue,10,,0,1\nLee,10,,0,1\n",
    layers: "Tongue,ice,1300 BC,200,\nLee,snow,2026-10-12,90,\nLee,ice,400,200,\n",
    weather: "2027-08-01,6,0,8\n2027-08-02,7,0,9\n2027-08-03,8,0,10\n",
  )
  with_files(files, () => {
    expect run_with_log(rows) == failure(1, "log.csv: {message}")
  })
}

const two_points = Files.of_rows(
  points: "Tongue,10,,0,1\nHollow,5,,0.5,1\n",
  layers: "Tongue,ice,1300 BC,200,\nHollow,snow,2027,12,\nHollow,ice,400,150,\n",
  weather: """
    2027-08-01,6,0,8
    2027-08-02,7,0,10
    2027-08-03,5,0,4
    2027-08-04,8,0,9
    2027-08-05,6,0,6
    2027-08-06,4,0,3
    2027-08-07,-2,6,0

    """,
)

test "a log with its depths under another heading is refused" with scenarios {
  (log, heading) = each(
    ("date,point,walked,depth_cm\n2027-08-02,Tongue,yes,300\n", "depth_cm"),
    ("date;point;walked;notes;Snow (CM)\n2027-08-02;Tongue;yes;drifted over;300\n", "Snow (CM)"),
  )
  with_files(two_points, () => {
    write_file("log.csv", log)
    expect run_with("--log log.csv") == failure(
      1,
      "log.csv: the column {heading} would be ignored"
        + " (name it cover_cm, or add an empty cover_cm if it holds something else)",
    )
  })
}

test "a heading that begins with cover is refused before one that says depth" with scenarios {
  files = Files.of_rows(
    points: "Tongue,10,,0,1\n",
    layers: "Tongue,ice,1300 BC,200,\n",
    weather: """
      2027-08-01,6,0,8
      2027-08-02,7,0,9
      2027-08-03,8,0,10
      2027-08-04,6,0,6
      2027-08-05,5,0,4
      2027-08-06,6,0,7
      2027-08-07,4,0,3

      """,
  )
  with_files(files, () => {
    write_file("log.csv", "date,point,walked,Depth,Cover (cm)\n2027-08-02,Tongue,yes,2,30\n")
    expect run_with("--log log.csv", visits: 2)
      == failure(1, "log.csv: the column cover (cm) has to be named cover_cm")
  })
}

test "a log with cover_cm may have other depths too" with scenarios {
  stdout = """
    2 points, from 2027-08-01 to 2027-08-07. Old ice is at least 10 years old.

    FIELD LOG
    1 of 2 visits made.

    Date        Point   Walked  Predicted cm  Measured cm
    2027-08-02  Tongue  yes              0.0        300.0

    SURVEY PLAN
    1 of 1 remaining visit, saving about 41.4% of the finds that emerge.

    Visit 2: Fri 2027-08-06 (4 °C, 0 mm, 3 h of sun)
    Order  Point   Surface  Oldest ice so far  Finds
        1  Hollow  old ice  AD 400             41.4%

    WHEN OLDER ICE IS EXPOSED
    Point   Exposed     Ice from
    Tongue  2027-08-01  1300 BC
    Hollow  2027-08-02  AD 400

    CALENDAR
    W walk it   # old ice all day   + old ice for part of the day   X walked
    . snow      : firn              - young ice   _ ground

            August 2027
            1   5
    Tongue  #X.....
    Hollow  .+###W.

    """
  with_files(two_points, () => {
    write_file("log.csv", "date,point,walked,cover_cm,find_depth_cm\n2027-08-02,Tongue,yes,300,2\n")
    expect run_with("--log log.csv") == CommandResult { stdout }
  })
}

test "a second log is refused" with scenarios {
  with_files(two_points, () => {
    write_file("trip1.csv", "date,point,walked\n2027-08-01,Tongue,yes\n")
    write_file("trip2.csv", "date,point,walked\n2027-08-03,Tongue,yes\n")
    expect run_with("--log trip2.csv --log trip1.csv")
        is CommandResult { exit_code: 2, stdout: "", stderr, .. }
      and stderr.contains("--log was given twice")
  })
}

// How a log is printed.

test "the log is listed by date and then by point, and the visits' numbers go on" with scenarios {
  with_files(week, () => {
    rows = "2027-07-30,Kanten,yes,\n2027-07-30,Tunga,yes,0\n2027-07-29,Fonna,no,250\n"
    expect run_with_log(rows, visits: 4).stdout.lines()[2..14] == [
      "FIELD LOG",
      "1 of 4 visits made.",
      "",
      "Date        Point   Walked  Predicted cm  Measured cm",
      "2027-07-29  Fonna   no             293.5        250.0",
      "2027-07-30  Tunga   yes              0.0          0.0",
      "2027-07-30  Kanten  yes              0.0            -",
      "",
      "SURVEY PLAN",
      "2 of 3 remaining visits, saving about 41.2% of the finds that emerge.",
      "",
      "Visit 2: Sat 2027-07-31 (8 °C, 2 mm, 6 h of sun)",
    ]
  })
}

test "--csv marks the logged walks, and not a depth alone" with scenarios {
  with_files(week, () => {
    sheet = run_with_log("2027-07-30,Fonna,yes,9\n2027-07-29,Fonna,no,250\n", "--csv").stdout
    expect sheet.lines().filter(line => line.ends_with(",yes"))
      == ["Fonna,2027-07-30,firn,firn,no,9.0,,,yes"]
  })
}

// How depths correct the cover.

test "depths take snow and firn off in a frost, down to old ice or the ground" with scenarios {
  files = Files.of_rows(
    points: "Ridge,10,,0,1\nEdge,10,,0,1\n",
    layers: """
      Ridge,snow,2026-10-12,30,
      Ridge,firn,2024,20,
      Ridge,ice,1500,100,
      Edge,snow,2026-10-12,25,

      """,
    weather: """
      2027-08-01,-3,0,5
      2027-08-02,-4,0,5
      2027-08-03,-2,0,5
      2027-08-04,-2,0,0
      2027-08-05,-1,5,0
      2027-08-06,-3,0,2

      """,
  )
  log = """
    date,point,walked,cover_cm
    2027-08-01,Ridge,no,12
    2027-08-03,Ridge,no,0
    2027-08-02,Edge,no,0

    """
  stdout = """
    point,date,morning,evening,bare,cover_cm,oldest_exposed,walk_order,walked
    Ridge,2027-08-01,snow,firn,no,12.0,,,no
    Ridge,2027-08-02,firn,firn,no,12.0,,,no
    Ridge,2027-08-03,firn,old ice,no,0.0,AD 1500,,no
    Ridge,2027-08-04,old ice,old ice,yes,0.0,AD 1500,1,no
    Ridge,2027-08-05,snow,snow,no,5.0,AD 1500,,no
    Ridge,2027-08-06,snow,snow,no,4.5,AD 1500,,no
    Edge,2027-08-01,snow,snow,no,24.9,,,no
    Edge,2027-08-02,snow,ground,no,0.0,,,no
    Edge,2027-08-03,ground,ground,yes,0.0,,,no
    Edge,2027-08-04,ground,ground,yes,0.0,,,no
    Edge,2027-08-05,snow,snow,no,5.0,,,no
    Edge,2027-08-06,snow,snow,no,4.5,,,no

    """
  with_files(files, () => {
    write_file("log.csv", log)
    expect run_with("--log log.csv --csv", visits: 1) == CommandResult { stdout }
  })
}

test "measured snow covers bare ice until it has melted" with scenarios {
  files = Files.of_rows(
    points: "Tongue,10,,0,1\n",
    layers: "Tongue,ice,1300 BC,200,\n",
    weather: """
      2027-08-01,6,0,8
      2027-08-02,7,0,9
      2027-08-03,5,0,4
      2027-08-04,6,0,6
      2027-08-05,7,0,8
      2027-08-06,5,0,5
      2027-08-07,6,0,7

      """,
  )
  log = "date;point;walked;cover_cm;note\n02.08.2027;Tongue;no;17,5;stake 3\n"
  stdout = """
    point,date,morning,evening,bare,cover_cm,oldest_exposed,walk_order,walked
    Tongue,2027-08-01,old ice,old ice,yes,0.0,1300 BC,,no
    Tongue,2027-08-02,old ice,snow,no,17.5,1300 BC,,no
    Tongue,2027-08-03,snow,snow,no,11.5,1300 BC,,no
    Tongue,2027-08-04,snow,snow,no,4.9,1300 BC,,no
    Tongue,2027-08-05,snow,old ice,no,0.0,1300 BC,,no
    Tongue,2027-08-06,old ice,old ice,yes,0.0,1300 BC,,no
    Tongue,2027-08-07,old ice,old ice,yes,0.0,1300 BC,1,no

    """
  with_files(files, () => {
    write_file("log.csv", log)
    expect run_with("--log log.csv --csv", visits: 1) == CommandResult { stdout }
  })
}

// How the rest of the season is planned.

test "a trip's walks and depths give a new plan" with scenarios {
  files = Files.of_rows(
    points: "Tongue,10,,0,1\nHollow,10,,0,1\nLee,10,,0,1\n",
    layers: """
      Tongue,ice,1300 BC,200,
      Hollow,snow,2026-10-12,12,
      Hollow,ice,2200 BC,200,
      Lee,snow,2026-10-12,90,
      Lee,ice,400,200,

      """,
    weather: """
      2027-08-01,6,0,8
      2027-08-02,7,0,9
      2027-08-03,8,0,10
      2027-08-04,6,0,6
      2027-08-05,5,0,4
      2027-08-06,6,0,7
      2027-08-07,4.5,0,4
      2027-08-08,-2,12,0

      """,
  )
  log = """
    date,point,walked,cover_cm
    2027-08-04,Lee,no,15
    2027-08-04,Hollow,yes,0
    2027-08-04,Tongue,Yes,
    2027-08-02,Lee,no,40

    """
  stdout = """
    3 points, from 2027-08-01 to 2027-08-08. Old ice is at least 10 years old.

    FIELD LOG
    1 of 2 visits made.

    Date        Point   Walked  Predicted cm  Measured cm
    2027-08-02  Lee     no              73.6         40.0
    2027-08-04  Tongue  yes              0.0            -
    2027-08-04  Hollow  yes              0.0          0.0
    2027-08-04  Lee     no              24.3         15.0

    SURVEY PLAN
    1 of 1 remaining visit, saving about 27.6% of the finds that emerge.

    Visit 2: Sat 2027-08-07 (4.5 °C, 0 mm, 4 h of sun)
    Order  Point   Surface  Oldest ice so far  Finds
        1  Hollow  old ice  2200 BC            14.6%
        2  Tongue  old ice  1300 BC            13.0%

    WHEN OLDER ICE IS EXPOSED
    Point   Exposed     Ice from
    Tongue  2027-08-01  1300 BC
    Hollow  2027-08-02  2200 BC
    Lee     2027-08-07  AD 400

    CALENDAR
    W walk it   # old ice all day   + old ice for part of the day   X walked
    . snow      : firn              - young ice   _ ground

            August 2027
            1   5
    Tongue  ###X##W.
    Hollow  .+#X##W.
    Lee     ......+.

    """
  with_files(files, () => {
    write_file("log.csv", log)
    expect run_with("--log log.csv", visits: 2) == CommandResult { stdout }
  })
}

test "a walk under snow leaves its finds for later" with scenarios {
  files = Files.of_rows(
    points: "North,10,,0,2\nSouth,10,,0,0.1\n",
    layers: "North,ice,1300 BC,200,\nSouth,ice,1300 BC,200,\n",
    weather: """
      2027-08-01,8,0,10
      2027-08-02,8,0,10
      2027-08-03,1,30,3
      2027-08-04,9,0,10
      2027-08-05,8,0,9
      2027-08-06,6,0,5
      2027-08-07,-3,6,0

      """,
  )
  log = "date,point,walked,cover_cm\n2027-08-03,North,yes,-\n2027-08-03,South,yes,\n"
  stdout = """
    2 points, from 2027-08-01 to 2027-08-07. Old ice is at least 10 years old.

    FIELD LOG
    1 of 2 visits made.

    Date        Point  Walked  Predicted cm  Measured cm
    2027-08-03  North  yes             25.5            -
    2027-08-03  South  yes              0.0            -

    SURVEY PLAN
    1 of 1 remaining visit, saving about 60.5% of the finds that emerge.

    Visit 2: Fri 2027-08-06 (6 °C, 0 mm, 5 h of sun)
    Order  Point  Surface  Oldest ice so far  Finds
        1  North  old ice  1300 BC            39.1%
        2  South  old ice  1300 BC            21.3%

    WHEN OLDER ICE IS EXPOSED
    Point  Exposed     Ice from
    North  2027-08-01  1300 BC
    South  2027-08-01  1300 BC

    CALENDAR
    W walk it   # old ice all day   + old ice for part of the day   X walked
    . snow      : firn              - young ice   _ ground

           August 2027
           1   5
    North  ##X+#W.
    South  ##X##W.

    """
  with_files(files, () => {
    write_file("log.csv", log)
    expect run_with("--log log.csv", visits: 2) == CommandResult { stdout }
  })
}

test "no day is proposed up to the log's latest date, or before --survey-from" with scenarios {
  with_files(week, () => {
    depth = "2027-07-30,Fonna,no,250\n"
    expect visit_dates(run_with_log(depth, "", 99)) == ["2027-07-31", "2027-08-04"]
    expect visit_dates(run_with_log(depth, "--survey-from 2027-07-29", 99))
      == ["2027-07-31", "2027-08-04"]
    expect visit_dates(run_with_log(depth, "--survey-from 2027-08-04", 99)) == ["2027-08-04"]
    expect run_with_log("2027-08-04,Fonna,no,250\n").stdout
      .contains("No visit is proposed: no point with finds")
  })
}

test "with no visits left, the allowance is used up, unless it was 0" with scenarios {
  (visits, made, reason) = each(
    (0, "2 of 0 visits made.", "the allowance is 0"),
    (1, "2 of 1 visit made.", "the allowance is used up"),
    (2, "2 of 2 visits made.", "the allowance is used up"),
  )
  with_files(week, () => {
    text = run_with_log("2027-07-29,Kanten,yes,\n2027-07-30,Fonna,yes,\n", "", visits).stdout
    expect text.contains("\n{made}\n") and text.contains("No visit is proposed: {reason}.\n")
  })
}

test "too many visits are no error, and --points-per-visit doesn't limit the log" with scenarios {
  files = Files.of_rows(
    points: "Tongue,10,,0,1\nLee,10,,0,1\n",
    layers: "Tongue,ice,1300 BC,200,\nLee,snow,2026-10-12,90,\nLee,ice,400,200,\n",
    weather: """
      2027-08-01,6,0,8
      2027-08-02,7,0,9
      2027-08-03,8,0,10
      2027-08-04,6,0,6
      2027-08-05,5,0,4

      """,
  )
  log = """
    date,point,walked
    2027-08-01,Tongue,yes
    2027-08-03,Tongue,yes
    2027-08-03,Lee,yes

    """
  stdout = """
    2 points, from 2027-08-01 to 2027-08-05. Old ice is at least 10 years old.

    FIELD LOG
    2 of 1 visit made.

    Date        Point   Walked  Predicted cm  Measured cm
    2027-08-01  Tongue  yes              0.0            -
    2027-08-03  Tongue  yes              0.0            -
    2027-08-03  Lee     yes             64.5            -

    SURVEY PLAN
    No visit is proposed: the allowance is used up.

    WHEN OLDER ICE IS EXPOSED
    Point   Exposed     Ice from
    Tongue  2027-08-01  1300 BC
    Lee     never       (at least 52.0 cm covers it)

    CALENDAR
    W walk it   # old ice all day   + old ice for part of the day   X walked
    . snow      : firn              - young ice   _ ground

            August 2027
            1   5
    Tongue  X#X##
    Lee     ..X..

    """
  with_files(files, () => {
    write_file("log.csv", log)
    expect run_with("--log log.csv --points-per-visit 1", visits: 1) == CommandResult { stdout }
  })
}

// Generated logs.

table Stake | cell: Str {
  unread    | ""
  bare      | "0"
  dusted    | "0.01"
  covered   | "7.3"
  buried    | "10000"
}

type Position = Int where 0 <= it <= 3

data Note { day: EarlyDay, point: Position, is_walked: Bool, stake: Stake }

test "with any log, the outputs agree with it and keep the team's rules" (
  season: Season,
  drafts: [Note?; 8],
) with scenarios {
  var notes = Map<(Text, Date), Note>()
  for draft in drafts {
    if draft is some(note) and (note.is_walked or note.stake != :unread) {
      notes[(Text("ABCD"[note.point..note.point + 1]), season.date(note.day))] = note
    }
  }

  rows = notes.map(((point, date), note) => {
    "{date},{point},{if note.is_walked { "yes" } else { "no" }},{note.stake.cell}\n"
  })

  with_files(season.files(), () => {
    text = run_with_log(rows.join(""), "", season.visits).stdout
    sheet = run_with_log(rows.join(""), "--csv", season.visits).stdout

    walks = printed.walks_in_sheet(sheet)
    expect printed.walks_in_plan(text) == walks
    made = Set.of(notes.values().filter(note => note.is_walked).map(note => note.day)).size
    expect text.contains("FIELD LOG\n{made} of {season.visits} ")
    expect walks.is_empty() or made + Set.of(walks.map(walk => walk.date)).size <= season.visits
    expect walks.all(walk => notes.all(((_, date), _) => date < walk.date))

    symbols = printed.calendar_in(text)
    for entry in printed.entries_in(sheet) {
      note = notes.get((entry.point, entry.date))
      expect entry.was_walked == (note?.is_walked else false)
      expect entry.was_walked == (symbols.get((entry.point, entry.date)) == 'X')
      expect entry.walk_order is none or entry.is_bare
      if note?.stake.cell.to_float() is some(measured_cm) {
        expect (entry.cover_cm - measured_cm).abs() < 0.05
        expect (entry.evening is "old ice" | "ground") == (measured_cm == 0.0)
      }
    }
  })
}
