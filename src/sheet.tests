fn depths(text: Str) -> List<F64> {
  aspect = OptionalColumn { name: "aspect_deg", clues: [:starts_with("aspect")] }
  rows(text, ["name", "depth"], [aspect]).map(row => row.number("depth", -5.0, 5.0))
}

fn refusal(text: Str) -> Text {
  _ = depths(text) catch e { return e.message }
  "accepted"
}

test "columns are found by name, whatever their order, case and company" {
  expect depths("note, Depth ,NAME\nx, 1.5 ,a\n,,\n\ny,-2,b\n") == [1.5, -2.0]
}

test "columns that aren't used may share a name" {
  expect depths("name,flag,depth,flag\na,ok,1.5,ok\n") == [1.5]
}

test "a blank row is skipped, wherever it is and however wide" {
  text = each(",\nname,depth\na,1.5\n", "name,depth\na,1.5\n \n", "name,depth\n,,,\na,1.5\n")
  expect depths(text) == [1.5]
}

test "a Norwegian spreadsheet is read" {
  expect depths("\u{feff}name;depth\r\nBlåhø;1,5\r\nb;−0,25\r\n") == [1.5, -0.25]
}

test "a number has to be in range" {
  cell = each("5.1", "-9999", "nan", "inf", "deep", "")
  expect refusal("name,depth\na,1\nb,{cell}\n")
    == "line 3: depth has to be a number from -5 to 5, but is \"{cell}\""
}

test "a comma between commas isn't taken for a decimal mark" {
  expect refusal("name,depth\na,\"1,500\"\n").starts_with("line 2: depth has to be")
  expect refusal("name,depth\na,1,5\n").starts_with("line 2: ")
}

test "three decimals are read where thousands would be out of range" {
  (separator, cell) = each((";", "1.250"), ("\t", "1.250"), ("\t", "1,250"))
  expect depths("name{separator}depth\na{separator}{cell}\n") == [1.25]
}

test "a row with a cell too few is refused, since its others may have shifted" {
  expect refusal("name,depth,flag\na,1\n")
    == "line 2: a row has a different number of cells than the header"
}

test "a faulty header is refused" {
  expect refusal("") == "there's no column named name"
  expect refusal("name\na\n") == "there's no column named depth"
  expect refusal("name,depth,aspect\n") == "the column aspect has to be named aspect_deg"
  expect refusal("name,depth,Depth\n").starts_with("line 1: ")
  expect refusal("\nname,aspect_deg,depth,aspect_deg\n") == "line 2: two columns have the same name"
  expect refusal("name;width\na;1,5\n") == "there's no column named depth"
}

// How spreadsheets around the world save a number. `is_usual` says whether the separator goes with
// that decimal mark, so that it can't be anything else.
table Locale   | separator: Str | decimal_mark: Str | thousands_mark: Str | is_usual: Bool {
  english      | ","            | "."               | ","                 | true
  norwegian    | ";"            | ","               | "\u{a0}"            | true
  danish       | ";"            | ","               | "."                 | true
  swiss        | ";"            | "."               | "'"                 | false
  english_tabs | "\t"           | "."               | ","                 | false
  danish_tabs  | "\t"           | ","               | "."                 | false
  english_bars | "|"            | "."               | ","                 | false
}

type Whole = Int where 0 <= it <= 499_999
type Places = Int where 0 <= it <= 4

test "a number is read as it was meant, or else refused" (whole: Whole, places: Places) {
  fraction = "1250".first_bytes(places)
  meant = "{whole}.{fraction}0".to_float() else panic("it's a number")
  for locale in Locale.all {
    for is_grouped in [false, true] {
      mark = if is_grouped { locale.thousands_mark } else { "" }
      var cell = whole.with_commas().replace(",", mark)
      if places > 0 { cell.add("{locale.decimal_mark}{fraction}") }
      row = rows("name{locale.separator}depth\na{locale.separator}\"{cell}\"\n", ["depth"])[0]

      depth = row.number("depth", 0.0, 500_000.0) catch _ {
        expect (is_grouped and whole >= 1000) or (places == 3 and not locale.is_usual)
        continue
      }

      expect depth == meant
    }
  }
}

table Extra | heading: Str                | cell: Str {
  flag      | "flag"                      | "ok"
  shouted   | "FLAG"                      | "1"
  unnamed   | ""                          | ""
  remark    | "by, at, on, in, with, how" | "me, here; there"
}

table Blank | text: Str {
  nothing   | ""
  empty     | "\n"
  spaces    | "  \n"
  one_cell  | "\"\"\n"
}

test "other columns and blank rows change nothing" (
  before: List<Extra>,
  after: List<Extra>,
  blanks: [(Blank, Places); 4],
) {
  for separator in [",", ";", "\t", "|"] {
    var text = ""
    for at, cells in [["name", "depth"], ["a", "1.5"], ["b", "-2"], ["", ""]] {
      (blank, width) = blanks[at]
      text.add(if blank is :empty { "{separator.repeat(width)}\n" } else { Text(blank.text) })
      line = before.map(extra => padding(extra, at, separator))
        + cells.map(cell => Text(cell))
        + after.map(extra => padding(extra, at, separator))
      if at < 3 { text.add("{line.join(separator)}\n") }
    }

    expect depths(text) == [1.5, -2.0]
  }
}

// A spreadsheet only quotes a cell that holds its own separator.
fn padding(extra: Extra, row: Int, separator: Str) -> Text {
  cell = if row == 0 { extra.heading } else { extra.cell }
  if cell.contains(separator) { "\"{cell}\"" } else { Text(cell) }
}
