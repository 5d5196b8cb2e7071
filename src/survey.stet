// Reads bodies from CSV. A row that can't be read is an error, and is never skipped.
import csv
import ./fit { Figure, Length, Measure }

pub type Problem =
  | invalid_csv(line: Int, kind: csv.ErrorKind)
  | missing_column(Measure)
  | invalid_length(line: Int, measure: Measure)
  | no_bodies

pub fn Problem.message(self) -> Text {
  match self {
    :invalid_csv(line, kind) => "line {line}: {kind.message()}"
    :missing_column(measure) => "the first line has no column named {measure.name}"
    :invalid_length(line, measure) =>
      "line {line}: {measure.name} must be whole millimeters, from 1 to {fit.longest}"
    :no_bodies => "there are no bodies in it"
  }
}

// The first row names the columns, in any order and any case. Other columns are ignored.
pub fn parse(text: Str) -> List<Figure> {
  claim if succeeds { result.size > 0 }

  bodies = read_rows(text) catch csv.ParseError(e) { fail Problem.invalid_csv(e.line, e.kind) }
  if bodies.is_empty() { fail Problem.no_bodies }
  bodies
}

fn read_rows(text: Str) -> List<Figure> {
  var rows = csv.named_reader(text, csv.guess_separator(text))
  rows.rename_columns(name => name.trim().lower_ascii())
  bust = find_column(rows, :bust)
  waist = find_column(rows, :waist)
  hip = find_column(rows, :hip)
  back = find_column(rows, :back)

  var bodies = List<Figure>()
  while rows.next() {
    bodies.push(
      Figure(
        read_cell(rows, bust),
        read_cell(rows, waist),
        read_cell(rows, hip),
        read_cell(rows, back),
      )
    )
  }

  bodies
}

type Column { measure: Measure, position: Int }

fn find_column(rows: csv.Reader, measure: Measure) -> Column {
  position =
    rows.names.find_where(name => name == measure.name) else fail Problem.missing_column(measure)
  Column { measure, position }
}

fn read_cell(rows: csv.Reader, column: Column) -> Length {
  fit.parse_length(rows.row[column.position])
    else fail Problem.invalid_length(rows.line, column.measure)
}
