// Reads one of the tariff's CSV files into rows that know where they came from.
import csv
import ./problems { File, Problem }

// `places` has the position of each column's cell.
pub type Row {
  file: File,
  pub readonly line: Int,
  cells: List<Text>,
  places: Frozen<Map<Text, Int>>,
}

// Returns the rows that aren't blank. Columns are found by name, and an optional one that's left
// out is blank. Any others are ignored, unless one could be a misspelling of one that's left out.
pub fn rows(file: File, text: Str, columns: [Str], optional: [Str] = []) -> List<Row> {
  read_rows(file, text, columns, optional) catch csv.ParseError(e) {
    fail Problem { file, line: e.line, message: "{e.kind.message()}" }
  }
}

fn read_rows(file: File, text: Str, columns: [Str], optional: [Str]) -> List<Row> {
  var reader = csv.named_reader(text, ',')
  reader.rename_columns(name => name.trim())
  if columns.first_where(column => not reader.names.has(column)) is some(missing) {
    fail problems.in_file(file, "there's no column named \"{missing}\"")
  }

  left_out = optional.filter(column => not reader.names.has(column))
  names = reader.names + left_out.map(column => Text(column))
  places = Frozen.of(Map.of(List.filled_by(names.size, i => i), i => (names[i], i)))

  var found = List<Row>()
  while reader.next() {
    if reader.row.all(cell => cell.is_blank()) { continue }
    var cells = reader.row.map(cell => Text(cell.trim()))
    cells.grow_to(names.size, "")
    found.push(Row { file, line: reader.line, cells, places })
  }

  if not left_out.is_empty() and first_unknown(names, columns + optional, found) is some(at) {
    fail problems.in_file(file, describe_unknown(at, names[at], left_out))
  }

  found
}

// Returns the position of the first column that could be a known one misspelt. A spreadsheet may
// add columns that have no name and nothing in them, so those don't count.
fn first_unknown(names: [Text], known: [Str], found: [Row]) -> Int? {
  for i, name in names {
    is_unknown = if name == "" {
      found.any(row => not row.cells[i].is_blank())
    } else {
      not known.has(name)
    }

    if is_unknown { return i }
  }

  none
}

fn describe_unknown(at: Int, name: Str, left_out: [Str]) -> Text {
  wanted = left_out.map(column => "\"{column}\"").join(" or ")
  unknown = if name == "" {
    "column {at + 1} has no name"
  } else {
    "the column \"{name}\" is unknown"
  }

  "there's no column named {wanted}, and {unknown}"
}

pub fn Row.cell(self, column: Str) -> Str {
  @cells[@places.get(column) else panic("only the columns that were given to `rows` are read")]
}

pub fn Row.problem(self, message: Str) -> Problem { Problem { file: @file, line: @line, message } }

// The problem that a cell isn't what its column needs.
pub fn Row.misfit(self, column: Str, expected: Str) -> Problem {
  @problem("{column} is \"{@cell(column)}\", but has to be {expected}")
}

// Returns a cell that names something. Lists of names are split at spaces, so a name has none.
pub fn Row.name(self, column: Str) -> Text {
  if @cell(column).words().count() != 1 { fail @misfit(column, "a name with no spaces") }
  @cell(column)
}
