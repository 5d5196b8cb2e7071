// The text that the designer reads.
import unicode
import ./chart { Chart }
import ./coverage
import ./fit { Allowances, Figure, Measure }
import ./search { Customers }

pub fn of(chart: Chart, customers: Customers) -> Text {
  [allowance_section(customers.allowances), chart_section(chart, customers)].join("\n")
}

fn allowance_section(allowances: Allowances) -> Text {
  "Allowances (mm)\n" + columns([
    row("", Measure.all.map(measure => "{measure.name}")),
    row("tight", Measure.all.map(measure => "{allowances.at(measure).tight}")),
    row("loose", Measure.all.map(measure => "{allowances.at(measure).loose}")),
  ])
}

fn chart_section(chart: Chart, customers: Customers) -> Text {
  total = customers.bodies.size
  wearers = coverage.wearers(chart.sizes(), customers.bodies, customers.allowances)
  fitted = wearers.sum(group => group.size)

  var rows = [row("size", ["bust", "waist", "hip", "back", "people", "share"])].list()
  for at, entry in chart.entries {
    label = if entry.is_locked { "{at + 1} locked" } else { "{at + 1}" }
    rows.push(row(label, lengths(entry.size) + count_and_share(wearers[at].size, total)))
  }

  "Size chart (body measurements, mm)\n{columns(rows)}"
    + "Fitted: {fitted} of {people(total)} ({percent(fitted, total)})\n"
}

fn lengths(figure: Figure) -> List<Text> { Measure.all.map(measure => "{figure.at(measure)}") }

fn count_and_share(count: Int, total: Int) -> List<Text> { ["{count}", percent(count, total)] }

fn people(count: Int) -> Text {
  if count == 1 { "1 person" } else { "{count} people" }
}

// This rounds down, so that 100.0% always means everybody.
fn percent(count: Int, total: Int) -> Text {
  tenths = count * 1000 / total
  "{tenths / 10}.{tenths % 10}%"
}

fn row(label: Str, cells: List<Text>) -> List<Text> {
  first: List<Text> = [label]
  first + cells
}

// An indented table, with a column of labels and then columns of numbers.
fn columns(rows: [List<Text>]) -> Text {
  alignments = List.filled_by(rows[0].size, at => {
    if at == 0 { unicode.Align.left } else { unicode.Align.right }
  })

  unicode.format_table(rows, alignments).lines().map(line => "  {line}\n").join("")
}

expect percent(9_999, 10_000) == "99.9%"
