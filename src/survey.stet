// Reads bodies from CSV. A row that can't be read is an error, and is never skipped.
import csv
import ./fit { Figure, Length, Measure }
import ./units { Unit }

// A smaller body may be a doll's, but it's more likely to be in another unit, or cut off.
const least_usual_girth = 200
const least_usual_back = 100

// A larger body is likely to be in another unit, mistyped, or a code for "not measured".
const most_usual_girth = 3000
const most_usual_back = 800

pub data Survey {
  bodies: List<Figure>,    // in millimeters, whatever the file's unit
  unit: Unit,              // the file's
  tiny_lines: List<Size>,  // where the row of each unusually small body begins
  huge_lines: List<Size>,  // and of each unusually large one
  long_rows: List<Lines>,  // the rows that span more than one line, the first row included
}

pub data Lines { first: Int, last: Int }

// What may have been read otherwise than she meant.
pub fn Survey.warnings(self) -> List<Text> {
  claim result.size
    == Int(@tiny_lines.size > 0) + Int(@huge_lines.size > 0) + Int(@long_rows.size > 0)

  var warnings = List<Text>()
  if not @tiny_lines.is_empty() {
    warnings.push(@body_warning(@tiny_lines, "under", least_usual_girth, least_usual_back))
  }

  if not @huge_lines.is_empty() {
    warnings.push(@body_warning(@huge_lines, "over", most_usual_girth, most_usual_back))
  }

  if @long_rows.first() is some(lines) {
    subject = if @long_rows.size == 1 { "1 row spans" } else { "{@long_rows.size} rows span" }
    warnings.push(
      "{subject} more than one line, the first from line {lines.first} to line {lines.last}; "
        + "each was read as one row, so a stray quote mark may be hiding bodies"
    )
  }

  warnings
}

// The bodies on these lines are on one `side` of the limits, which are in millimeters.
fn Survey.body_warning(self, lines: [Size], side: Str, girth: Length, back: Length) -> Text {
  require lines.size > 0

  subject = if lines.size == 1 { "1 body has" } else { "{lines.size} bodies have" }
  "{subject} a bust, waist or hip {side} {girth / @unit.in_millimeters} "
    + "or a back {side} {back / @unit.in_millimeters}, "
    + "the first on line {lines[0]}; lengths are read as {@unit.name}"
}

fn is_tiny(body: Figure) -> Bool {
  min(body.bust, min(body.waist, body.hip)) < least_usual_girth or body.back < least_usual_back
}

fn is_huge(body: Figure) -> Bool {
  max(body.bust, max(body.waist, body.hip)) > most_usual_girth or body.back > most_usual_back
}

pub type Problem =
  | invalid_csv(line: Int, kind: csv.ErrorKind)
  | missing_column(Measure)
  | repeated_column(Measure)
  | invalid_length(line: Int, measure: Measure, unit: Unit)
  | no_bodies

pub fn Problem.message(self) -> Text {
  match self {
    :invalid_csv(line, kind) => "line {line}: {kind.message()}"
    :missing_column(measure) => "the first line has no column named {measure.name}"
    :repeated_column(measure) => "the first line has more than one column named {measure.name}"
    :invalid_length(line, measure, unit) => "line {line}: {measure.name} must be {unit.expected}"
    :no_bodies => "there are no bodies in it"
  }
}

// The file's cells, row by row, as the CSV library defines them. A blank line isn't a row.
spec fn rows_in(text: Str) -> List<List<List<u8>>> {
  csv.table_of(csv.without_bom(text, true), separator_of(text))
}

spec fn has_length(row: [List<u8>], position: Int, unit: Unit, length: Int) -> Bool {
  row.get(position) is some(cell) and unit.spells(cell, length)
}

// Each row after the first is one body, in order, and has a cell for each column. Its lengths are
// just those that are written, in that unit, in the one column with each measure's name.
pub spec fn lists(text: Str, unit: Unit, bodies: [Figure]) -> Bool {
  rows = rows_in(text)
  bodies.size == rows.size - 1
    and rows.all(row => row.size == rows[0].size)
    and names_no_measure_twice(rows[0])
    and every measure: Measure {
      any position, heading in rows[0] {
        is_name_of(heading, measure) and has_column(rows, position, unit, bodies, measure)
      }
    }
}

spec fn is_name_of(heading: [u8], measure: Measure) -> Bool {
  heading.trim().lower_ascii() == measure.name
}

spec fn names_no_measure_twice(headings: [List<u8>]) -> Bool {
  every measure: Measure {
    every at, heading in headings {
      every earlier in 0..at {
        not (is_name_of(heading, measure) and is_name_of(headings[earlier], measure))
      }
    }
  }
}

spec fn has_column(
  rows: [List<List<u8>>],
  position: Int,
  unit: Unit,
  bodies: [Figure],
  measure: Measure,
) -> Bool {
  bodies.size < rows.size
    and every at, body in bodies { has_length(rows[at + 1], position, unit, body.at(measure)) }
}

pub spec fn tiny_count(bodies: [Figure]) -> Int {
  bodies.count(body => body.bust < 200 or body.waist < 200 or body.hip < 200 or body.back < 100)
}

pub spec fn huge_count(bodies: [Figure]) -> Int {
  bodies.count(body => body.bust > 3000 or body.waist > 3000 or body.hip > 3000 or body.back > 800)
}

pub spec fn long_row_count(text: Str) -> Int { rows_in(text).count(row => has_line_break(row)) }

spec fn has_line_break(row: [List<u8>]) -> Bool { row.any(cell => cell.has('\n')) }

pub spec fn Survey.counts_doubts_in(self, text: Str) -> Bool {
  @tiny_lines.size == tiny_count(@bodies)
    and @huge_lines.size == huge_count(@bodies)
    and @long_rows.size == long_row_count(text)
}

// The first row names the columns, in any order and any case. Other columns are ignored.
pub fn parse(text: Str, unit: Unit = :millimeters) -> Survey {
  claim if succeeds { result.bodies.size > 0 and lists(text, unit, result.bodies) }
  claim if succeeds { result.counts_doubts_in(text) }

  survey = read_rows(text, unit) catch csv.ParseError(e) {
    fail Problem.invalid_csv(e.line, e.kind)
  }

  if survey.bodies.is_empty() { fail Problem.no_bodies }
  survey
}

fn read_rows(text: Str, unit: Unit) -> Survey {
  claim if succeeds {
    lists(text, unit, result.bodies) and result.counts_doubts_in(text)
  }

  // A `named_reader` would refuse other columns that share a name.
  separator = separator_of(text)
  var rows = csv.reader(text, separator)
  names = read_names(edit rows)
  bust = find_column(names, :bust)
  waist = find_column(names, :waist)
  hip = find_column(names, :hip)
  back = find_column(names, :back)

  var bodies = List<Figure>(), tiny_lines = List<Size>(), huge_lines = List<Size>()
  var long_rows = List<Lines>()
  if long_row(rows) is some(lines) { long_rows.push(lines) }

  spec all = rows_in(text)
  prove all.size > 0 and names.size == all[0].size
  prove every at, name in names { name == all[0][at].trim().lower_ascii() }
  prove names_no_measure_twice(all[0])
  while rows.next() {
    invariant rows.separator_byte() == separator and not rows.is_exact()
    invariant bodies.size < all.size
      and all[bodies.size + 1..] == csv.table_of(rows.remaining(), separator)
    invariant every at in 0..bodies.size + 1 { all[at].size == names.size }
    invariant tiny_lines.size == tiny_count(bodies) and huge_lines.size == huge_count(bodies)
    invariant long_rows.size == all[..bodies.size + 1].count(row => has_line_break(row))
    invariant every column in [bust, waist, hip, back] {
      has_column(all, column.position, unit, bodies, column.measure)
    }

    if rows.row.size != names.size { fail Problem.invalid_csv(rows.line, :wrong_cell_count) }
    body = Figure(
      read_cell(rows, bust, unit),
      read_cell(rows, waist, unit),
      read_cell(rows, hip, unit),
      read_cell(rows, back, unit),
    )

    bodies.push(body)
    if is_tiny(body) { tiny_lines.push(rows.line) }
    if is_huge(body) { huge_lines.push(rows.line) }
    if long_row(rows) is some(lines) { long_rows.push(lines) }
  }

  prove every measure: Measure {
    position = [bust, waist, hip, back][Int(measure)].position
    is_name_of(all[0][position], measure) and has_column(all, position, unit, bodies, measure)
  }

  Survey { bodies, unit, tiny_lines, huge_lines, long_rows }
}

// The lines of the row that was just read, if there's more than one.
fn long_row(rows: csv.Reader) -> Lines? {
  claim (result is not none) == rows.row.any(cell => cell.bytes.has('\n'))

  breaks = rows.row.sum(cell => cell.bytes.count(byte => byte == '\n'))
  if breaks == 0 { none } else { Lines { first: rows.line, last: rows.line + breaks } }
}

// The one that splits the first row into the most measures. The library's guess only breaks a tie,
// since the other columns can mislead it.
fn separator_of(text: Str) -> csv.Separator {
  separators: [csv.Separator; 5] = [csv.guess_separator(text), ',', ';', '\t', '|']
  separators.max_by(separator => measures_named(text, separator)) else never
}

fn measures_named(text: Str, separator: csv.Separator) -> Int {
  var rows = csv.reader(text, separator)
  names = read_names(edit rows) catch _ { return 0 }
  Measure.all.count(measure => names.has(measure.name))
}

fn read_names(edit rows: csv.Reader) -> List<Text> {
  if rows.next() { rows.row.map(heading => heading.trim().lower_ascii()) } else { [] }
}

type Column { measure: Measure, position: Int }

fn find_column(names: [Text], measure: Measure) -> Column {
  claim if succeeds {
    result.measure == measure
      and 0 <= result.position < names.size
      and every at, name in names { (name == measure.name) == (at == result.position) }
  }

  position = names.find(measure.name) else fail Problem.missing_column(measure)
  if names[position + 1..].has(measure.name) { fail Problem.repeated_column(measure) }
  Column { measure, position }
}

fn read_cell(rows: csv.Reader, column: Column, unit: Unit) -> Length {
  unit.parse_length(rows.row[column.position])
    else fail Problem.invalid_length(rows.line, column.measure, unit)
}
