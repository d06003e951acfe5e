// Reads one of the tariff's CSV files into rows that know where they came from.
import csv
import ./problems { File, Problem }

pub type Row { file: File, pub readonly line: Int, cells: Map<Text, Text> }

// Returns the rows that aren't blank. Columns are found by name, and any others are ignored.
pub fn rows(file: File, text: Str, columns: [Str]) -> List<Row> {
  read_rows(file, text, columns) catch csv.ParseError(e) {
    fail Problem { file, line: e.line, message: "{e.kind.message()}" }
  }
}

fn read_rows(file: File, text: Str, columns: [Str]) -> List<Row> {
  var reader = csv.named_reader(text, ',')
  reader.rename_columns(name => name.trim())
  if columns.first_where(column => not reader.names.has(column)) is some(missing) {
    fail problems.in_file(file, "there's no column named \"{missing}\"")
  }

  var found = List<Row>()
  while reader.next() {
    if reader.row.all(cell => cell.is_blank()) { continue }
    var cells = Map<Text, Text>()
    for i, name in reader.names { cells[name] = reader.row[i].trim() }
    found.push(Row { file, line: reader.line, cells })
  }

  found
}

pub fn Row.cell(self, column: Str) -> Str {
  @cells.get(column) else panic("only the columns that were given to `rows` are read")
}

// A table may leave this column out, which is as if it were blank.
pub fn Row.optional_cell(self, column: Str) -> Str { @cells.get(column) else "" }

pub fn Row.problem(self, message: Str) -> Problem { Problem { file: @file, line: @line, message } }

// The problem that a cell isn't what its column needs.
pub fn Row.misfit(self, column: Str, expected: Str) -> Problem {
  @problem("{column} is \"{@cell(column)}\", but has to be {expected}")
}

// Returns a cell that names something. Lists of names are split at spaces, so a name has none.
pub fn Row.name(self, column: Str) -> Text {
  if @cell(column).words().count() != 1 { fail @misfit(column, "a name with no spaces") }
  @cell(column)
}
