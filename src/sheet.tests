fn depths(text: Str) -> List<F64> {
  rows(text, ["name", "depth"], ["aspect_deg"]).map(row => row.number("depth", -5.0, 5.0))
}

fn refusal(text: Str) -> Text {
  _ = depths(text) catch e { return e.message }
  "accepted"
}

test "columns are found by name, whatever their order, case and company" {
  expect depths("note, Depth ,NAME\nx, 1.5 ,a\n,,\n\ny,-2,b\n") == [1.5, -2.0]
}

test "a Norwegian spreadsheet is read" {
  expect depths("\u{feff}name;depth\r\nBlåhø;1,5\r\nb;−0,25\r\n") == [1.5, -0.25]
}

test "a number has to be in range" {
  cell = each("5.1", "-9999", "nan", "inf", "deep", "")
  expect refusal("name,depth\na,1\nb,{cell}\n")
    == "line 3: depth has to be a number from -5 to 5, but is \"{cell}\""
}

test "a comma between commas isn't taken for a decimal mark" {
  expect refusal("name,depth\na,\"1,500\"\n").starts_with("line 2: depth has to be")
  expect refusal("name,depth\na,1,5\n").starts_with("line 2: ")
}

test "a faulty header is refused" {
  expect refusal("") == "there's no column named name"
  expect refusal("name\na\n") == "there's no column named depth"
  expect refusal("name,depth,aspect\n") == "the column aspect has to be named aspect_deg"
  expect refusal("name,depth,Depth\n").starts_with("line 1: ")
}
