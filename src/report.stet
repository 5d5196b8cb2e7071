// The text that the designer reads.
import unicode
import ./chart { Chart }
import ./choice { Addition, OneMore }
import ./coverage
import ./fit { Allowances, Customers, Figure, Measure }
import ./graded/steps { Grade }
import ./shapes

// The smaller groups of poorly served people share one last line.
const shapes_listed = 10

// Only a graded chart has a `grade`.
pub fn of(chart: Chart, grade: Grade?, one_more: OneMore, customers: Customers) -> Text {
  // The sizes' rows count everybody, and the shapes count just those whom this chart leaves out.
  claim before coverage.wearers(sizes, counted) { sizes == chart.sizes() and counted == customers }

  claim before shapes.group(bodies, sizes, allowances) {
    sizes == chart.sizes()
      and allowances == customers.allowances
      and bodies == customers.bodies.filter(body => not coverage.is_fitted(sizes, body, allowances))
  }

  unfitted = coverage.unfitted(chart.sizes(), customers)
  var sections: List<Text> = [
    allowance_section(customers.allowances),
    chart_section(chart, grade, customers),
  ]
  if not unfitted.is_empty() {
    sections.push(gain_section(one_more, chart, grade is not none, customers.bodies.size))
    sections.push(shapes_section(unfitted, chart, customers))
  }

  sections.join("\n")
}

fn allowance_section(allowances: Allowances) -> Text {
  "Allowances (mm)\n" + columns([
    row("", measure_names()),
    row("tight", Measure.all.map(measure => "{allowances.at(measure).tight}")),
    row("loose", Measure.all.map(measure => "{allowances.at(measure).loose}")),
  ])
}

fn chart_section(chart: Chart, grade: Grade?, customers: Customers) -> Text {
  total = customers.bodies.size
  wearers = coverage.wearers(chart.sizes(), customers)
  fitted = wearers.sum(group => group.size)

  var rows = [row("size", figure_headings())].list()
  for at, entry in chart.entries {
    label = if entry.is_locked { "{at + 1} locked" } else { "{at + 1}" }
    rows.push(row(label, lengths(entry.size) + count_and_share(wearers[at].size, total)))
  }

  "Size chart (body measurements, mm)\n{columns(rows)}"
    + (grade.map(printed => step_line(printed)) else "")
    + "Fitted: {fitted} of {people(total)} ({percent(fitted, total)})\n"
}

fn step_line(grade: Grade) -> Text {
  cells = Measure.all.map(measure => "{measure.name} {grade.step_text(measure)}")
  "Step: {cells.join(", ")}\n"
}

fn gain_section(one_more: OneMore, chart: Chart, is_graded: Bool, total: Int) -> Text {
  match one_more {
    :helps(next) => offer(next, total)
    // Only a chart that has all its sizes leaves room unused.
    :needs_room =>
      "One more size would help only if other sizes moved. Try --sizes {chart.entries.size + 1}.\n"
    :fits_nobody if is_graded => "One more size at either end would fit nobody new.\n"
    :fits_nobody => "One more size would fit nobody new, as girths may not shrink between sizes.\n"
  }
}

fn offer(next: Addition, total: Int) -> Text {
  label = if next.at == 0 { "before 1" } else { "after {next.at}" }
  "One more size would fit another {people(next.gain)} ({percent(next.gain, total)})\n"
    + columns([row("size", measure_names()), row(label, lengths(next.size))])
}

fn shapes_section(unfitted: [Figure], chart: Chart, customers: Customers) -> Text {
  total = customers.bodies.size
  groups = shapes.group(unfitted, chart.sizes(), customers.allowances)

  var rows = [row("against the closest size", figure_headings())].list()
  for group in groups.first_items(shapes_listed) {
    rows.push(
      row(group.shape.description(), lengths(group.typical) + count_and_share(group.count, total))
    )
  }

  if groups.size > shapes_listed {
    rest = groups[shapes_listed..]
    label = rest.size.with_noun("other shape", "other shapes")
    blanks = List.filled(Measure.all.size, Text())
    rows.push(row(label, blanks + count_and_share(rest.sum(group => group.count), total)))
  }

  "Still poorly served: {people(unfitted.size)} (median measurements, mm)\n{columns(rows)}"
}

fn measure_names() -> List<Text> { Measure.all.map(measure => "{measure.name}") }

fn figure_headings() -> List<Text> { measure_names() + ["people", "share"] }

fn lengths(figure: Figure) -> List<Text> { Measure.all.map(measure => "{figure.at(measure)}") }

fn count_and_share(count: Int, total: Int) -> List<Text> { ["{count}", percent(count, total)] }

fn people(count: Int) -> Text {
  if count == 1 { "1 person" } else { "{count} people" }
}

// This rounds down, so that 100.0% always means everybody.
fn percent(count: Int, total: Int) -> Text {
  tenths = count * 1000 / total
  "{tenths / 10}.{tenths % 10}%"
}

fn row(label: Str, cells: List<Text>) -> List<Text> {
  first: List<Text> = [label]
  first + cells
}

// An indented table, with a column of labels and then columns of numbers.
fn columns(rows: [List<Text>]) -> Text {
  alignments = List.filled_by(rows[0].size, at => {
    if at == 0 { unicode.Align.left } else { unicode.Align.right }
  })

  unicode.format_table(rows, alignments).lines().map(line => "  {line}\n").join("")
}

expect percent(9_999, 10_000) == "99.9%"
