// Reads CSV as a spreadsheet saves it, with commas, or with semicolons and decimal commas.
import csv
import time { Date }
import ./dating

// Why an input can't be used, in words for whoever wrote it.
pub data BadInput { message: Text }

pub type Row { pub readonly line: Int, cells: Map<Text, Text>, separator: csv.Separator }

// A column that a file may leave out. If it's only misnamed, its values would go unused and
// unnoticed. So a file that lacks it is refused if a heading fits a clue, and the first clue that
// fits words the refusal.
pub data OptionalColumn { name: Str, clues: [Clue] }

// What gives a heading away as meant for an optional column. The text is in lower case.
pub type Clue = starts_with(Str) | contains(Str)

// Columns are found by name, and others are ignored. Blank rows are skipped.
pub fn rows(text: Str, required: [Str], optional: [OptionalColumn] = []) -> List<Row> {
  named_rows(text, required, optional) catch csv.ParseError(e) {
    fail BadInput { message: "line {e.line}: {e.kind.message()}" }
  }
}

fn named_rows(text: Str, required: [Str], optional: [OptionalColumn]) -> List<Row> {
  separator = separator_of(text, required)
  var reader = csv.reader(text, separator), found = List<Row>()
  names = read_header(edit reader)
  check_header(names, required, optional, reader.line)
  for column in optional { check_not_misnamed(column, names, reader.row) }
  while next_filled_row(edit reader) {
    if reader.row.size != names.size {
      fail csv.ParseError { line: reader.line, kind: :wrong_cell_count }
    }

    var cells = Map<Text, Text>()
    for at, name in names { cells[name] = reader.row[at].trim() }
    found.push(Row { line: reader.line, cells, separator })
  }

  found
}

fn next_filled_row(edit reader: csv.Reader) -> Bool {
  while reader.next() {
    if reader.row.any(cell => not cell.is_blank()) { return true }
  }

  false
}

fn read_header(edit reader: csv.Reader) -> List<Text> {
  if next_filled_row(edit reader) { reader.row.map(name => name.trim().lower_ascii()) } else { [] }
}

const separators: [csv.Separator; 4] = [',', ';', '\t', '|']

// A guess can be misled by blank rows, or by commas in another column's heading. So it only serves
// to word the refusal of a file that lacks a column, whichever way it's split.
fn separator_of(text: Str, required: [Str]) -> csv.Separator {
  for separator in separators {
    var reader = csv.reader(text, separator)
    names = read_header(edit reader) catch csv.ParseError(_) { continue }
    if required.all(column => names.any(name => name == column)) { return separator }
  }

  csv.guess_separator(text)
}

fn check_header(names: [Text], required: [Str], optional: [OptionalColumn], line: Size) {
  used = required + optional.map(column => column.name)
  if used.any(column => names.count(name => name == column) > 1) {
    fail csv.ParseError { line, kind: :duplicate_column }
  }

  for column in required {
    if not names.any(name => name == column) {
      fail BadInput { message: "there's no column named {column}" }
    }
  }
}

// `headings` has the names as they were written.
fn check_not_misnamed(column: OptionalColumn, names: [Text], headings: [Text]) {
  if names.any(name => name == column.name) { return }
  for clue in column.clues {
    match clue {
      :starts_with(prefix) => if names.first_where(name => name.starts_with(prefix)) is some(name) {
        fail BadInput { message: "the column {name} has to be named {column.name}" }
      }
      :contains(word) => if names.find_where(name => name.contains(word)) is some(at) {
        fail BadInput {
          message: "the column {headings[at].trim()} would be ignored (name it {column.name},"
            + " or add an empty {column.name} if it holds something else)",
        }
      }
    }
  }
}

// The cell of an optional column that the file lacks is empty.
pub fn Row.text(self, column: Str) -> Str { @cells.get(column) else "" }

pub fn Row.lacks(self, column: Str) -> Bool {
  @text(column).lower_ascii() is "" | "-" | "na" | "n/a" | "nan"
}

pub fn Row.refusal(self, reason: Str) -> BadInput { BadInput { message: "line {@line}: {reason}" } }

pub fn Row.misfit(self, column: Str, expected: Str) -> BadInput {
  @refusal("{column} has to be {expected}, but is \"{@text(column)}\"")
}

pub fn Row.date(self, column: Str) -> Date {
  dating.parse_date(@text(column)) else fail @misfit(column, "a date such as 2027-06-30")
}

const number_marks = ascii_set(".,")

// What the cell means if its point or comma marks thousands, as it may in 1.200. A point between
// commas and a comma between semicolons are always decimal marks.
fn Row.as_thousands(self, column: Str) -> Int? {
  cell = @text(column)
  if @separator == (if cell.has(',') { ';' } else { ',' }) { return none }
  [thousands, units] = cell.split_in(number_marks).list() else return none
  if thousands.to_int() is not some(1..=999) or units.size != 3 { return none }
  "{thousands}{units}".to_int()
}

pub fn Row.number(self, column: Str, low: F64, high: F64) -> F64 {
  claim if succeeds { low <= result <= high }

  cell = @text(column)
  written = if @separator == ',' { Text(cell) } else { cell.replace(",", ".") }

  // A Norwegian spreadsheet may write a true minus sign.
  if written.replace("−", "-").to_float() is some(value) and low <= value <= high {
    if @as_thousands(column) is some(other) and F64(other) <= high {
      fail @refusal(
        "{column} is \"{cell}\", which could mean {value} or {other}"
          + " (leave out the thousands separator, or round to two decimals)"
      )
    }

    return value
  }

  fail @misfit(column, "a number from {low} to {high}")
}

// Returns none if the cell lacks a value.
pub fn Row.optional_number(self, column: Str, low: F64, high: F64) -> F64? {
  if @lacks(column) { none } else { @number(column, low, high) }
}
