import ./samples { allowing, figure }

// Each number below 81 is another way to be too small, just right or too large at four measures.
fn with_shape(number: Int) -> Figure {
  Figure.filled_by(measure => 450 + number / 3.pow(Int(measure)) % 3 * 50)
}

test "the rows of shapes count everybody, on either side of the ten that are listed" {
  shape_count = each(9..=12)
  var bodies = List<Figure>()
  for at in 0..shape_count {
    bodies.append(List.filled(shape_count - at, with_shape(at + 2)))
  }

  chart = Chart.of_locks([figure(500, 500, 500, 500)])
  section = shapes_section(bodies, chart, Customers { bodies, allowances: allowing(10, 30) })

  listed = section.lines()[2..]
  expect listed.size == min(shape_count, 11)
  expect shape_count <= 10 or listed[10].starts_with("  {shape_count - 10} other shape")
  expect listed.sum(line => people_in(line)) == bodies.size
}

fn people_in(line: Str) -> Int {
  cells = line.words().list()
  cells[cells.size - 2].to_int() else panic("a row ends with a count and a share")
}
