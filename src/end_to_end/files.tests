// Which points, layers and weather the command accepts. log.tests has the field log.
import server/scenarios { run_command, write_file }
import ../main { Files, failure, run_with, visit_dates, week, with_files }

test "a faulty file is named" with scenarios {
  with_files(week, () => {
    expect run_command("l.csv p.csv w.csv --visits 2")
      == failure(1, "l.csv: there's no column named slope_deg")
    expect run_command("p.csv x.csv w.csv --visits 2")
      == failure(2, "\"x.csv\": no such file or folder")
    write_file("l.csv", [u8(0xF8)])
    expect run_with("") == failure(1, "l.csv: save this file as CSV in UTF-8")
  })
}

test "a misnamed optional column is refused" with scenarios {
  with_files(Files { ..week, points: week.points.replace("aspect_deg", "Aspect") }, () => {
    expect run_with("") == failure(1, "p.csv: the column aspect has to be named aspect_deg")
  })

  with_files(Files { ..week, layers: week.layers.replace("density_kg_m3", "density") }, () => {
    expect run_with("") == failure(1, "l.csv: the column density has to be named density_kg_m3")
  })
}

test "a missing day is refused by date, and nothing is predicted" with scenarios {
  with_files(Files { ..week, weather: week.weather.replace("2027-08-02,-2,0,9\n", "") }, () => {
    expect run_with("") == failure(1, "w.csv: the weather is missing for 2027-08-02")
    expect run_with("--end 2027-08-01").exit_code == 0
    expect run_with("--start 2027-08-03 --end 2027-08-06")
      == failure(1, "w.csv: the weather is missing for 2027-08-05 to 2027-08-06")
  })
}

test "days that are left out and days that lack a value are named together" with scenarios {
  files = Files.of_rows(
    points: "Tongue,10,,0,1\n",
    layers: "Tongue,ice,1300 BC,200,\n",
    weather: """
      2027-08-01,6,0,8
      2027-08-03,8,0,10
      2027-08-05,NA,0,4
      2027-08-06,6,0,7
      2027-08-07,4,0,3

      """,
  )
  with_files(files, () => {
    expect run_with("", visits: 1)
      == failure(1, "w.csv: the weather is missing for 2027-08-02, 2027-08-04 to 2027-08-05")
  })
}

test "layers that are listed from the bottom up are refused" with scenarios {
  files = Files.of_rows(
    points: "Tongue,10,,0,1\n",
    layers: "Tongue,ice,1300 BC,50,\nTongue,ice,1650,200,\n",
    weather: """
      2027-08-01,6,0,8
      2027-08-02,7,0,9
      2027-08-03,8,0,10
      2027-08-04,6,0,6
      2027-08-05,5,0,4
      2027-08-06,6,0,7
      2027-08-07,4,0,3

      """,
  )
  with_files(files, () => {
    expect run_with("", visits: 1) == failure(
      1,
      "l.csv: line 2: the layer from 1300 BC is older than the one below it"
        + " (list layers from the surface down)",
    )
  })
}

test "twelve metres of snow aren't taken for a centimetre" with scenarios {
  (separator, depth) = each((";", "1.200"), ("\t", "1,200"))
  layers = week.layers.replace(",", separator).replace("150", depth)
  with_files(Files { ..week, layers }, () => {
    expect run_with("") == failure(
      1,
      "l.csv: line 5: thickness_cm is \"{depth}\", which could mean 1.2 or 1200"
        + " (leave out the thousands separator, or round to two decimals)",
    )
  })
}

test "the ends of every range can be run" with scenarios {
  thickness = each("0.01", "500000")
  option = each("--melt-factor 100 --half-life 0.1", "--melt-factor 1e-300 --half-life 36500")
  files = Files.of_rows(
    points: "A,0,360,0,100\nB,90,0,1,0\n",
    layers: """
      A,snow,9999-12-28,{thickness},10
      A,firn,1,{thickness},829.999
      A,ice,1000001 BC,{thickness},917
      B,ice,1000000 BP,{thickness},830
      """,
    weather: """
      9999-12-29,-90,900,0
      9999-12-30,60,900,24
      9999-12-31,60,0,24
      """,
  )
  with_files(files, () => {
    result = run_with("{option} --latitude=-90", 1_000_000_000)
    expect (result.exit_code, result.stderr) == (0, "")
    expect visit_dates(result).size > 0
  })
}
