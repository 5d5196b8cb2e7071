import random
import ./samples { figure }

const header = "bust,waist,hip,back\n"

test "columns are found by name, in a spreadsheet's export" {
  text = "\u{feff}Id;Back; Hip ;WAIST;bust\r\n\"a;b\";400; 1000 ;700;900\r\n\r\nc;1;2;3;65535\r\n"
  expect parse(text).bodies == [figure(900, 700, 1000, 400), figure(65_535, 3, 2, 1)]
}

test "other columns may share a name" {
  others = each("note,note", "Note,note", " , ")
  expect parse("{others},{header}a,b,900,700,1000,400").bodies == [figure(900, 700, 1000, 400)]
}

test "commas in another column don't hide the separator" {
  text = "bust;waist;hip;back;sews (tops, skirts, dresses, coats, bags, other)\n1;2;3;4;tops, bags"
  expect parse(text).bodies == [figure(1, 2, 3, 4)]
}

test "a length that isn't whole millimeters stops the run" {
  cell = each("", "70.5", "-700", "0", "65536", "70cm", "7e2", "99999999999999999999999")
  expect parse("{header}900,700,1000,400\n900,{cell},1000,400\n") fails Problem.invalid_length(
    3,
    :waist,
    :millimeters,
  )
}

test "a file of the wrong shape is refused" {
  expect parse("bust,waist,back\n1,2,3\n") fails Problem.missing_column(:hip)
  expect parse("") fails Problem.missing_column(:bust)
  expect parse(header) fails Problem.no_bodies
  expect parse("{header}1,2,3\n") fails Problem.invalid_csv(2, :wrong_cell_count)
  expect parse("{header}1,2,3,4,5\n") fails Problem.invalid_csv(2, :wrong_cell_count)
  expect parse("Bust,{header}1,2,3,4,5\n") fails Problem.repeated_column(:bust)
}

test "every body that's written is read back" (first: Figure, rest: List<Figure>) {
  bodies = [first] + rest
  rows = bodies.map(body => "{body.bust},{body.waist},{body.hip},{body.back}")
  expect parse(header + rows.join("\n")).bodies == bodies
}

// The proof doesn't say that a good file is accepted.
test "bodies are read back in any layout" (first: Figure, rest: List<Figure>, seed: u32) {
  var rng = random.new(seed)
  separator = rng.choice([",", ";", "\t"]) else never
  line_end = rng.choice(["\n", "\r\n", "\n\n"]) else never
  var columns: List<Measure?> = [:bust, :waist, :hip, :back, none]
  rng.shuffle(edit columns)

  bodies = [first] + rest
  var text = columns.map(column => " {column?.name else "note"}".upper_ascii()).join(separator)
  for body in bodies {
    cells = columns.map(column => {
      if column is some(measure) { "{body.at(measure)} " } else { "\"a;b\n1,2,3,4,5\"" }
    })

    text += line_end + cells.join(separator)
  }

  expect parse(text).bodies == bodies
}

// Few enough that they often repeat, and full of what could be taken for separators or lengths.
const remarks: List<Text> = ["", " ", "note", "Note", "900", "5'6\"", "a\nb", "hip, waist"]

fn any_remark(edit rng: random.Rng, stray: Str) -> Text {
  if rng.below(2) == 0 { return "a{stray}".repeat(1 + rng.below(12)) }
  rng.choice(remarks) else never
}

test "nothing in the other columns changes what's read" (body: Figure, seed: u32) {
  var rng = random.new(seed)
  separator: csv.Separator = each(',', ';', '\t', '|')
  stray = each(",", ";", "\t", "|")
  var columns: List<Measure?> = [:bust, :waist, :hip, :back]
  columns.grow_by(1 + rng.below(3), none)
  rng.shuffle(edit columns)

  var file = csv.Writer.for_programs(separator)
  file.write_row(columns.map(column => {
    if column is some(measure) { "{measure.name}" } else { any_remark(edit rng, stray) }
  }))

  bodies = List.filled(1 + rng.below(3), body)
  for _ in bodies {
    file.write_row(columns.map(column => {
      if column is some(measure) { "{body.at(measure)}" } else { any_remark(edit rng, stray) }
    }))
  }

  expect parse(file.take_text()).bodies == bodies
}

test "a row of empty cells isn't skipped" {
  expect parse("{header}1,2,3,4\n,,,\n1,2,3,4") fails Problem.invalid_length(3, :bust, :millimeters)
}

test "any text is read or refused, without a panic" (text: Text) {
  _ = parse(each("", header) + text, each(Unit.all)) catch _ { return }
}
