// Reads bodies from CSV. A row that can't be read is an error, and is never skipped.
import csv
import ./fit { Figure, Length, Measure }

pub type Problem =
  | invalid_csv(line: Int, kind: csv.ErrorKind)
  | missing_column(Measure)
  | invalid_length(line: Int, measure: Measure)
  | no_bodies

pub fn Problem.message(self) -> Text {
  match self {
    :invalid_csv(line, kind) => "line {line}: {kind.message()}"
    :missing_column(measure) => "the first line has no column named {measure.name}"
    :invalid_length(line, measure) =>
      "line {line}: {measure.name} must be whole millimeters, from 1 to {fit.longest}"
    :no_bodies => "there are no bodies in it"
  }
}

// The file's cells, row by row, as the CSV library defines them. A blank line isn't a row.
spec fn rows_in(text: Str) -> List<List<List<u8>>> {
  csv.table_of(csv.without_bom(text, true), csv.guess_separator(text))
}

spec fn has_length(row: [List<u8>], position: Int, length: Int) -> Bool {
  row.get(position) is some(cell) and cell.trim().parse_digits(10) == length
}

// Each row after the first is one body, in order. Its lengths are just the numbers that are written
// in the columns with their names.
pub spec fn lists(text: Str, bodies: [Figure]) -> Bool {
  rows = rows_in(text)
  bodies.size == rows.size - 1 and every measure: Measure {
    any position, name in rows[0] {
      name.trim().lower_ascii() == measure.name and has_column(rows, position, bodies, measure)
    }
  }
}

spec fn has_column(
  rows: [List<List<u8>>],
  position: Int,
  bodies: [Figure],
  measure: Measure,
) -> Bool {
  bodies.size < rows.size
    and every at, body in bodies { has_length(rows[at + 1], position, body.at(measure)) }
}

// The first row names the columns, in any order and any case. Other columns are ignored.
pub fn parse(text: Str) -> List<Figure> {
  claim if succeeds { result.size > 0 and lists(text, result) }

  bodies = read_rows(text) catch csv.ParseError(e) { fail Problem.invalid_csv(e.line, e.kind) }
  if bodies.is_empty() { fail Problem.no_bodies }
  bodies
}

fn read_rows(text: Str) -> List<Figure> {
  claim if succeeds { lists(text, result) }

  separator = csv.guess_separator(text)
  var rows = csv.named_reader(text, separator)
  proof csv.table_splits_at_first_record(rows.names, csv.without_bom(text, true), separator)
  rows.rename_columns(name => name.trim().lower_ascii())
  bust = find_column(rows, :bust)
  waist = find_column(rows, :waist)
  hip = find_column(rows, :hip)
  back = find_column(rows, :back)

  var bodies = List<Figure>()
  spec all = rows_in(text)
  prove all.size > 0 and rows.names.size == all[0].size
  prove every at, name in rows.names { name == all[0][at].trim().lower_ascii() }
  while rows.next() {
    invariant rows.separator_byte() == separator and not rows.is_exact()
    invariant bodies.size < all.size
      and all[bodies.size + 1..] == csv.table_of(rows.remaining(), separator)
    invariant every column in [bust, waist, hip, back] {
      has_column(all, column.position, bodies, column.measure)
    }

    bodies.push(
      Figure(
        read_cell(rows, bust),
        read_cell(rows, waist),
        read_cell(rows, hip),
        read_cell(rows, back),
      )
    )
  }

  bodies
}

type Column { measure: Measure, position: Int }

fn find_column(rows: csv.Reader, measure: Measure) -> Column {
  position =
    rows.names.find_where(name => name == measure.name) else fail Problem.missing_column(measure)
  Column { measure, position }
}

fn read_cell(rows: csv.Reader, column: Column) -> Length {
  fit.parse_length(rows.row[column.position])
    else fail Problem.invalid_length(rows.line, column.measure)
}
