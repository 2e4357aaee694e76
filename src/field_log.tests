import ./samples { Sky, weather_of }

const header = "date,point,walked,cover_cm\n"

// The log of a patch with one point, from its entries by day.
pub fn log_of(entries: [(Int, Entry)]) -> FieldLog {
  var log = FieldLog.empty(1)
  for (day, entry) in entries { log.add(0, day, entry) }
  log
}

// The points are A and B, and the season is 1 to 5 July 2027.
fn load(text: Str) -> FieldLog {
  season = weather_of(List.filled(5, Sky.thaw))
  terrain = patch.parse_terrain("point,slope_deg,shade,drift\nA,0,0,1\nB,0,0,1\n")
  layers = "point,kind,formed,thickness_cm\nA,ice,1650,9\nB,ice,1650,9\n"
  parse(text, patch.parse_layers(layers, terrain, season.first_date()), season)
}

fn refusal(text: Str) -> Text {
  _ = load(text) catch e { return e.message }
  "accepted"
}

test "rows go to their points and days, in any order" {
  log = load("{header}2027-07-05,B,No,10000\n2027-07-01,B,YES,\n2027-07-01,A,yes,0\n")
  expect log.entries == [
    Map.of_pairs([(0, Entry { is_walked: true, cover_cm: 0.0 })]),
    Map.of_pairs([
      (0, Entry { is_walked: true, cover_cm: none }),
      (4, Entry { is_walked: false, cover_cm: 10_000.0 }),
    ]),
  ]
}

test "each date with a walk is one visit, and a depth alone only closes its day" {
  log = load("{header}2027-07-04,A,no,3\n2027-07-02,A,yes,\n2027-07-02,B,yes,\n2027-07-01,A,yes,\n")
  expect log.visit_days == Set.of([0, 1])
  expect log.first_open_day == 4
}

test "a log may have no rows, and no depths" {
  expect load(header) == FieldLog.empty(2)
  expect load("date,point,walked\n2027-07-01,A,yes\n").entries[0].get(0)
    == Entry { is_walked: true, cover_cm: none }
}

test "a log is read like the other files" {
  expect load(
    "Point;note;Date;cover_cm;walked\n\nB;stake 3;02.07.2027;17,5;no\nA;;02.07.2027;NA;yes\n"
  ) == load("{header}2027-07-02,B,no,17.5\n2027-07-02,A,yes,\n")
  expect refusal("date;point;walked;cover_cm\n2027-07-01;A;no;1.200\n")
    .starts_with("line 2: cover_cm is \"1.200\", which could mean 1.2 or 1200")
  expect refusal("date,point,walked,cover\n") == "the column cover has to be named cover_cm"
  expect refusal("") == "there's no column named date"
}

test "a faulty row is refused by its line" {
  (row, reason) = each(
    ("2027-07-02,C,yes,", "there's no point named \"C\""),
    ("2027-06-30,A,yes,", "2027-06-30 is outside the predicted days, 2027-07-01 to 2027-07-05"),
    ("2027-07-06,A,no,1", "2027-07-06 is outside the predicted days, 2027-07-01 to 2027-07-05"),
    ("01.07.2027,A,no,1", "A is listed twice on 2027-07-01"),
    ("July,A,yes,", "date has to be a date such as 2027-06-30, but is \"July\""),
    ("2027-07-02,A,ja,", "walked has to be yes or no, but is \"ja\""),
    ("2027-07-02,A,,5", "walked has to be yes or no, but is \"\""),
    ("2027-07-02,A,yes,-1", "cover_cm has to be a number from 0 to 10000, but is \"-1\""),
    ("2027-07-02,A,no,10000.1", "cover_cm has to be a number from 0 to 10000, but is \"10000.1\""),
    ("2027-07-02,A,no,", "there's neither a walk nor a depth"),
    ("2027-07-02,A,no,-", "there's neither a walk nor a depth"),
  )
  expect refusal("{header}2027-07-01,A,yes,\n{row}\n") == "line 3: {reason}"
}

test "a heading that says depth is named before one that says cm" {
  expect refusal("date,point,walked,Snow cm,Depth\n").starts_with("the column Depth would be")
}

table Piece | text: Str {
  nothing   | ""
  space     | " "
  bracket   | "("
  snow      | "snø_"
  note      | "note"
  depth     | "depth"
  unit      | "cm"
}

test "a depth is never dropped under a heading that speaks of one" (
  pieces: [Piece; 3],
  capitals: [Bool; 5],
  is_first: Bool,
  has_cover: Bool,
  has_row: Bool,
  has_semicolons: Bool,
) {
  var heading = ""
  for at, letter in pieces.map(piece => piece.text).join("").trim().char_list() {
    heading.add(if capitals[at % 5] { "{letter}".upper_ascii() } else { "{letter}" })
  }

  var columns: List<(Text, Text)> = [("date", "2027-07-02"), ("point", "A"), ("walked", "yes")]
  if has_cover { columns.push(("cover_cm", "12")) }
  columns.insert(if is_first { 0 } else { columns.size }, (heading, "300"))
  separator = if has_semicolons { ";" } else { "," }
  var text = columns.map(column => column.0).join(separator) + "\n"
  if has_row { text.add(columns.map(column => column.1).join(separator)) }

  if not has_cover and pieces.any(piece => piece is :depth | :unit) {
    expect refusal(text).contains(heading) and refusal(text).contains("cover_cm")
  } else {
    cover_cm: CoverCm? = if has_cover { 12.0 } else { none }
    expect load(text).entries[0].values()
      == List.filled(if has_row { 1 } else { 0 }, Entry { is_walked: true, cover_cm })
  }
}
