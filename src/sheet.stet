// Reads CSV as a spreadsheet saves it, with commas, or with semicolons and decimal commas.
import csv

// Why an input can't be used, in words for whoever wrote it.
pub data BadInput { message: Text }

pub type Row { pub readonly line: Int, cells: Map<Text, Text>, separator: csv.Separator }

// Columns are found by name, and others are ignored. Blank rows are skipped.
pub fn rows(text: Str, required: [Str], optional: [Str] = []) -> List<Row> {
  named_rows(text, required, optional) catch csv.ParseError(e) {
    fail BadInput { message: "line {e.line}: {e.kind.message()}" }
  }
}

fn named_rows(text: Str, required: [Str], optional: [Str]) -> List<Row> {
  separator = csv.guess_separator(text)
  var reader = csv.named_reader(text, separator), found = List<Row>()
  reader.rename_columns(name => name.trim().lower_ascii())
  check_header(reader.names, required, optional)
  while reader.next() {
    if reader.row.all(cell => cell.is_blank()) { continue }
    var cells = Map<Text, Text>()
    for at, name in reader.names { cells[name] = reader.row[at].trim() }
    found.push(Row { line: reader.line, cells, separator })
  }

  found
}

fn check_header(names: [Text], required: [Str], optional: [Str]) {
  for column in required {
    if not names.any(name => name == column) {
      fail BadInput { message: "there's no column named {column}" }
    }
  }

  // Otherwise a column headed "aspect" in place of "aspect_deg" would go unused and unnoticed.
  for column in optional {
    if names.any(name => name == column) { continue }
    (quantity, _) = column.cut('_')
    if names.first_where(name => name.starts_with(quantity)) is some(name) {
      fail BadInput { message: "the column {name} has to be named {column}" }
    }
  }
}

// The cell of an optional column that the file lacks is empty.
pub fn Row.text(self, column: Str) -> Str { @cells.get(column) else "" }

pub fn Row.lacks(self, column: Str) -> Bool {
  @text(column).lower_ascii() is "" | "-" | "na" | "n/a" | "nan"
}

pub fn Row.refusal(self, reason: Str) -> BadInput { BadInput { message: "line {@line}: {reason}" } }

pub fn Row.misfit(self, column: Str, expected: Str) -> BadInput {
  @refusal("{column} has to be {expected}, but is \"{@text(column)}\"")
}

const number_marks = ascii_set(".,")

// What the cell means if its point or comma marks thousands, as it may in 1.200. A point between
// commas and a comma between semicolons are always decimal marks.
fn Row.as_thousands(self, column: Str) -> Int? {
  cell = @text(column)
  if @separator == (if cell.has(',') { ';' } else { ',' }) { return none }
  [thousands, units] = cell.split_in(number_marks).list() else return none
  if thousands.to_int() is not some(1..=999) or units.size != 3 { return none }
  "{thousands}{units}".to_int()
}

pub fn Row.number(self, column: Str, low: F64, high: F64) -> F64 {
  claim if succeeds { low <= result <= high }

  cell = @text(column)
  written = if @separator == ',' { Text(cell) } else { cell.replace(",", ".") }

  // A Norwegian spreadsheet may write a true minus sign.
  if written.replace("−", "-").to_float() is some(value) and low <= value <= high {
    if @as_thousands(column) is some(other) and F64(other) <= high {
      fail @refusal(
        "{column} is \"{cell}\", which could mean {value} or {other}"
          + " (leave out the thousands separator, or round to two decimals)"
      )
    }

    return value
  }

  fail @misfit(column, "a number from {low} to {high}")
}

// Returns none if the cell lacks a value.
pub fn Row.optional_number(self, column: Str, low: F64, high: F64) -> F64? {
  if @lacks(column) { none } else { @number(column, low, high) }
}
