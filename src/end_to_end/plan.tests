// The days that the command proposes, and how it uses the allowance.
import server/scenarios { CommandResult, run_command }
import ../main { Files, failure, run_with, visit_dates, week, whole_report, with_files }

test "a large allowance never sends the team onto the fresh snow of 1 to 3 August" with scenarios {
  with_files(week, () => {
    // The wind keeps Kanten clear of snow, but its ice has gone by then, and so have its finds.
    expect visit_dates(run_with("", 99)) == ["2027-07-29", "2027-07-30", "2027-07-31", "2027-08-04"]

    // If nobody has been there, it's the one point to walk.
    output = run_with("--survey-from 2027-08-01 --end 2027-08-03", 99)
    expect visit_dates(output) == ["2027-08-01"]
    expect output.stdout.contains("1  Kanten") and not output.stdout.contains("2  Tunga")
  })
}

test "the team's limits are kept" with scenarios {
  with_files(week, () => {
    for visits in 0..=4 { expect visit_dates(run_with("", visits)).size == visits }
    expect run_with("", -1).exit_code == 2
    expect run_command("p.csv l.csv w.csv").exit_code == 2
    expect not run_with("--points-per-visit 1").stdout.contains("    2  ")
    expect run_with("--survey-from 2020-01-01").stdout == whole_report
    expect run_with("--survey-from 2027-08-05")
      == failure(1, "--survey-from is 2027-08-05, but the prediction ends on 2027-08-04")
  })
}

test "the faster objects decay, the sooner the visit" with scenarios {
  with_files(week, () => {
    expect visit_dates(run_with("--half-life 1", 1)) == ["2027-07-31"]
    expect visit_dates(run_with("--half-life 100", 1)) == ["2027-08-04"]
  })
}

test "of points that tie, those listed first are walked" with scenarios {
  files = Files.of_rows(
    points: "West,10,,0,1\nEast,10,,0,1\nMiddle,10,,0,1\n",
    layers: "West,ice,1300 BC,200,\nEast,ice,1300 BC,200,\nMiddle,ice,1300 BC,200,\n",
    weather: """
      2027-08-01,6,0,8
      2027-08-02,8,0,10
      2027-08-03,7,0,9
      2027-08-04,-3,0,5
      2027-08-05,-2,0,4

      """,
  )
  stdout = """
    3 points, from 2027-08-01 to 2027-08-05. Old ice is at least 10 years old.

    SURVEY PLAN
    1 of 1 visit, saving about 62.4% of the finds that emerge.

    Visit 1: Tue 2027-08-03 (7 °C, 0 mm, 9 h of sun)
    Order  Point  Surface  Oldest ice so far  Finds
        1  West   old ice  1300 BC            31.2%
        2  East   old ice  1300 BC            31.2%

    WHEN OLDER ICE IS EXPOSED
    Point   Exposed     Ice from
    West    2027-08-01  1300 BC
    East    2027-08-01  1300 BC
    Middle  2027-08-01  1300 BC

    CALENDAR
    W walk it   # old ice all day   + old ice for part of the day
    . snow      : firn              - young ice   _ ground

            August 2027
            1   5
    West    ##W##
    East    ##W##
    Middle  #####

    """
  with_files(files, () => {
    expect run_with("--points-per-visit 2", visits: 1) == CommandResult { stdout }
  })
}

const thin_ice = Files.of_rows(
  points: "A,10,180,0.5,2\nB,0,180,0.5,0.5\n",
  layers: "A,ice,400,5,\nB,firn,2024,3,\nB,ice,400,5,\n",
  weather: """
    2027-08-01,3,0,4
    2027-08-02,5,0,4
    2027-08-03,-1,5,8
    2027-08-04,-3,0,12
    2027-08-05,3,5,0
    2027-08-06,9,0,4
    2027-08-07,5,5,4

    """,
)

test "a spare visit goes to finds that lie bare on a free day" with scenarios {
  stdout = """
    2 points, from 2027-08-01 to 2027-08-07. Old ice is at least 10 years old.

    SURVEY PLAN
    4 of 5 visits, saving about 96.7% of the finds that emerge.

    Visit 1: Sun 2027-08-01 (3 °C, 0 mm, 4 h of sun)
    Order  Point  Surface  Oldest ice so far  Finds
        1  A      old ice  AD 400             43.3%

    Visit 2: Mon 2027-08-02 (5 °C, 0 mm, 4 h of sun)
    Order  Point  Surface  Oldest ice so far  Finds
        1  B      old ice  AD 400             43.6%

    Visit 3: Fri 2027-08-06 (9 °C, 0 mm, 4 h of sun)
    Order  Point  Surface  Oldest ice so far  Finds
        1  A      ground   AD 400              5.5%

    Visit 4: Sat 2027-08-07 (5 °C, 5 mm, 4 h of sun)
    Order  Point  Surface  Oldest ice so far  Finds
        1  B      ground   AD 400              4.3%

    WHEN OLDER ICE IS EXPOSED
    Point  Exposed     Ice from
    A      2027-08-01  AD 400
    B      2027-08-01  AD 400

    CALENDAR
    W walk it   # old ice all day   + old ice for part of the day
    . snow      : firn              - young ice   _ ground

       August 2027
       1   5
    A  W#...W_
    B  +W..+_W

    """
  with_files(thin_ice, () => {
    expect run_with("--points-per-visit 1", visits: 5) == CommandResult { stdout }
  })
}

test "a spare visit is used beside a booked day too" with scenarios {
  stdout = """
    2 points, from 2027-08-01 to 2027-08-07. Old ice is at least 10 years old.

    SURVEY PLAN
    5 of 5 visits, saving about 96.7% of the finds that emerge.

    Visit 1: Sun 2027-08-01 (3 °C, 0 mm, 4 h of sun)
    Order  Point  Surface  Oldest ice so far  Finds
        1  A      old ice  AD 400             43.3%

    Visit 2: Mon 2027-08-02 (5 °C, 0 mm, 4 h of sun)
    Order  Point  Surface  Oldest ice so far  Finds
        1  B      old ice  AD 400             43.6%

    Visit 3: Tue 2027-08-03 (-1 °C, 5 mm, 8 h of sun), booked
    Nothing to walk.

    Visit 4: Fri 2027-08-06 (9 °C, 0 mm, 4 h of sun)
    Order  Point  Surface  Oldest ice so far  Finds
        1  A      ground   AD 400              5.5%

    Visit 5: Sat 2027-08-07 (5 °C, 5 mm, 4 h of sun)
    Order  Point  Surface  Oldest ice so far  Finds
        1  B      ground   AD 400              4.3%

    WHEN OLDER ICE IS EXPOSED
    Point  Exposed     Ice from
    A      2027-08-01  AD 400
    B      2027-08-01  AD 400

    CALENDAR
    W walk it   # old ice all day   + old ice for part of the day
    . snow      : firn              - young ice   _ ground

       August 2027
       1   5
    A  W#...W_
    B  +W..+_W

    """
  with_files(thin_ice, () => {
    expect run_with("--points-per-visit 1 --booked 2027-08-03", visits: 5)
      == CommandResult { stdout }
  })
}
