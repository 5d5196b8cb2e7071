// The warnings about tiny bodies, huge bodies and rows that span lines.
import csv
import random
import server/scenarios { CommandResult, run_command }
import ../main { expect_from_centimeters, refusal, usual_allowances, with_tool, zero_allowances }
import ../samples
import ../units { Unit }

table Oddity | in_millimeters: Str             | in_centimeters: Str {
  tiny       | "under 200 or a back under 100" | "under 20 or a back under 10"
  huge       | "over 3000 or a back over 800"  | "over 300 or a back over 80"
}

// The warning about the tiny or the huge bodies that are on these lines, if there are any.
fn body_warning(oddity: Oddity, lines: [Int], unit: Unit = :millimeters) -> Text {
  first = lines.first() else return ""
  bodies = if lines.size == 1 { "1 body has" } else { "{lines.size} bodies have" }
  (limits, read_as) = match unit {
    :millimeters => (oddity.in_millimeters, "millimeters")
    :centimeters => (oddity.in_centimeters, "centimeters")
  }

  "sizes: warning: {bodies} a bust, waist or hip {limits}, the first on line {first}; lengths are "
    + "read as {read_as}\n"
}

test "centimeters that are read as millimeters get a warning, and the same report" with scenarios {
  chart = """
    Size chart (body measurements, mm)
      size  bust  waist  hip  back  people   share
      1      120    100  130    43       2  100.0%
    Fitted: 2 of 2 people (100.0%)

    """

  stdout = usual_allowances.above(chart)
  with_tool(() => {
    expect run_command("-", input: "bust,waist,hip,back\n90,76,100,40\n120,100,130,43\n")
      == CommandResult { stdout, stderr: body_warning(:tiny, [2, 3]) }
  })
}

test "a file that's cut off within its last number gets a warning, and the same report"
    with scenarios {
  chart = """
    Size chart (body measurements, mm)
      size  bust  waist   hip  back  people  share
      1      900    760  1000   400       1  50.0%
      2     1000    860  1100    41       1  50.0%
    Fitted: 2 of 2 people (100.0%)

    """

  stdout = usual_allowances.above(chart)
  with_tool(() => {
    expect run_command("-", input: "bust,waist,hip,back\n900,760,1000,400\n1000,860,1100,41")
      == CommandResult { stdout, stderr: body_warning(:tiny, [3]) }
  })
}

test "huge bodies get a warning, and are still counted" with scenarios {
  input = """
    bust,waist,hip,back
    3000,3000,3000,800
    3000,3000,3001,800
    900,700,1000,801
    9999,9999,9999,9999

    """

  chart = """
    Size chart (body measurements, mm)
      size  bust  waist   hip  back  people  share
      1      900    700  1000   801       1  25.0%
      2     3000   3000  3000   800       1  25.0%
      3     3000   3000  3001   800       1  25.0%
      4     9999   9999  9999  9999       1  25.0%
    Fitted: 4 of 4 people (100.0%)

    """

  stdout = zero_allowances.above(chart)
  with_tool(() => {
    expect run_command("- {zero_allowances.options}", input)
      == CommandResult { stdout, stderr: body_warning(:huge, [3, 4, 5]) }
  })
}

test "millimeters that are read as centimeters get a warning" with scenarios {
  chart = """
    Size chart (body measurements, mm)
      size  bust  waist    hip  back  people   share
      1     9000   7000  10000  4000       1  100.0%
    Step: bust 40, waist 40, hip 40, back 5
    Fitted: 1 of 1 person (100.0%)

    """

  stderr = body_warning(:huge, [2], :centimeters)
  expect_from_centimeters(
    "bust,waist,hip,back\n900,700,1000,400\n",
    "--grade 40,40,40,5 {zero_allowances.options}",
    CommandResult { stdout: zero_allowances.above(chart), stderr },
  )
}

test "a body with an extra zero is left out, and gets a warning" with scenarios {
  input = """
    bust,waist,hip,back
    900,720,980,400
    960,780,1040,400
    1020,840,1100,400
    8400,660,920,400

    """

  chart = """
    Size chart (body measurements, mm)
      size  bust  waist   hip  back  people  share
      1      900    720   980   400       1  25.0%
      2      960    780  1040   400       1  25.0%
      3     1020    840  1100   400       1  25.0%
    Fitted: 3 of 4 people (75.0%)

    One more size would fit nobody new, as girths may not shrink between sizes.

    Still poorly served: 1 person (median measurements, mm)
      against the closest size                   bust  waist  hip  back  people  share
      fuller bust, narrower waist, narrower hip  8400    660  920   400       1  25.0%

    """

  stdout = zero_allowances.above(chart)
  with_tool(() => {
    expect run_command("- {zero_allowances.options}", input)
      == CommandResult { stdout, stderr: body_warning(:huge, [5]) }
  })
}

test "the warnings count just the bodies that are beyond a limit" (seed: u32) with scenarios {
  var rng = random.new(seed)
  var input = "\n".repeat(rng.below(2)) + "bust,waist,hip,back\n"
  var tiny_lines = List<Int>(), huge_lines = List<Int>()
  for _ in 0..=rng.below(4) {
    input += "\n".repeat(rng.below(2))
    line = input.count("\n") + 1
    var lengths = List<Text>()
    for (least, most) in [(200, 3000), (200, 3000), (200, 3000), (100, 800)] {
      usual = [least, least, least + 1, least + 99, least + 700, most - 1, most, most]
      odd = [least - 99, least - 1, most + 1, 9999]
      length = if rng.below(4) == 0 { odd[rng.below(4)] } else { usual[rng.below(8)] }
      if length < least { tiny_lines.push_unique(line) }
      if length > most { huge_lines.push_unique(line) }
      lengths.push("{length}")
    }

    input += lengths.join(",") + "\n"
  }

  expected = body_warning(:tiny, tiny_lines) + body_warning(:huge, huge_lines)
  with_tool(() => {
    result = run_command(each("-", "- -n 2 --grade 40,40,40,5"), input)
    expect result.exit_code == 0 and result.stderr == expected
  })
}

test "the warnings about tiny and huge bodies speak in the file's unit" with scenarios {
  input = """
    bust,waist,hip,back
    20,20,20,10
    0.1,19.9,20,10
    6553.5,6553.5,6553.5,6553.5

    """

  chart = """
    Size chart (body measurements, mm)
      size   bust  waist    hip   back  people  share
      1         1    199    200    100       1  33.3%
      2       200    200    200    100       1  33.3%
      3     65535  65535  65535  65535       1  33.3%
    Fitted: 3 of 3 people (100.0%)

    """

  stdout = zero_allowances.above(chart)
  stderr = body_warning(:tiny, [3], :centimeters) + body_warning(:huge, [4], :centimeters)
  expect_from_centimeters(input, zero_allowances.options, CommandResult { stdout, stderr })
}

fn spanning(rows: Str, first: Int, last: Int) -> Text {
  "sizes: warning: {rows} more than one line, the first from line {first} to line {last}; each was "
    + "read as one row, so a stray quote mark may be hiding bodies\n"
}

const with_dittos = """
  bust,waist,hip,back,note
  900,760,1000,400,tall
  910,760,1000,400,"
  920,760,1000,400,"
  930,760,1000,400,short

  """

test "ditto marks that hide a body get a warning, and the same report" with scenarios {
  chart = """
    Size chart (body measurements, mm)
      size  bust  waist   hip  back  people   share
      1      930    760  1000   400       3  100.0%
    Fitted: 3 of 3 people (100.0%)

    """

  stdout = usual_allowances.above(chart)
  with_tool(() => {
    expect run_command("-", input: with_dittos)
      == CommandResult { stdout, stderr: spanning("1 row spans", 3, 4) }
  })
}

// Lines with a note first or last, which may have stray quote marks or go on over several lines.
fn hand_typed(edit rng: random.Rng) -> Text {
  is_note_first = rng.below(2) == 0
  var text = ""
  for row in 0..2 + rng.below(5) {
    note = rng.choice(["", "tall", "\"", "\"", "\"", "\"a,b\"", "\"a\nb\"", "\"\n\n\""]) else never
    back = if row == 0 { "back" } else { "400" }
    last = if rng.below(10) == 0 { "\"{back}\n\"" } else { "{back}" }
    lengths = if row == 0 { "bust,waist,hip,{last}" } else { "900,760,1000,{last}" }
    text += "\n".repeat(rng.below(2))
    text += if is_note_first { "{note},{lengths}\n" } else { "{lengths},{note}\n" }
  }

  text.trim_suffix(rng.choice(["", "\n"]) else never)
    .replace("\n", rng.choice(["\n", "\r\n"]) else never)
}

// The first and last line of each row, which goes on for as long as a quote is open.
fn lines_by_row(text: Str) -> List<(Int, Int)> {
  var rows = List<(Int, Int)>(), quotes = 0
  for at, line in text.lines() {
    if quotes % 2 == 1 {
      rows[rows.size - 1].1 = at + 1
    } else if not line.is_empty() {
      rows.push((at + 1, at + 1))
    }

    quotes += line.count("\"")
  }

  rows
}

test "no line is swallowed by another row without a warning" (seed: u32) with scenarios {
  var rng = random.new(seed)
  with_tool(() => {
    for _ in 0..10 {
      input = hand_typed(edit rng)
      result = run_command("-", input)
      if result.exit_code != 0 {
        expect result.exit_code == 1 and result.stdout == ""
        expect result.stderr.starts_with("sizes: -: ") and result.stderr.count("\n") == 1
        continue
      }

      rows = lines_by_row(input)
      expect result.stdout.contains("Fitted: {rows.size - 1} of {rows.size - 1} ")

      long = rows.filter(((first, last)) => first < last)
      expect result.stderr == match long {
        [] => ""
        [(first, last)] => spanning("1 row spans", first, last)
        [(first, last), ..] => spanning("{long.size} rows span", first, last)
      }
    }
  })
}

test "a file may get every warning, and a refused run gets none" with scenarios {
  input = with_dittos + "90,76,100,4000,\n"
  with_tool(() => {
    expect run_command("-", input).stderr
      == body_warning(:tiny, [6]) + body_warning(:huge, [6]) + spanning("1 row spans", 3, 4)
    expect run_command("-", input + "90,76,100,0,\n")
      == refusal(1, "-: line 7: back must be whole millimeters, from 1 to 65535")
    expect run_command("- --lock 1,2,3,4 --lock 1,2,3,4", input)
      == refusal(2, "the size 1,2,3,4 is locked twice")
  })
}

// The same bodies in millimeters and in centimeters. Some are near the limits of the warnings.
fn in_both_units(edit rng: random.Rng) -> (Text, Text) {
  separator: csv.Separator = if rng.below(2) == 0 { ',' } else { ';' }
  var millimeters = csv.Writer.for_programs(separator)
  var centimeters = csv.Writer.for_programs(separator)
  millimeters.write_row(["hip", "height", "bust", "back", "waist"])
  centimeters.write_row(["hip", "height", "bust", "back", "waist"])
  for _ in 0..=rng.below(6) {
    lengths = [1000, 920, 410, 740].map(usual => {
      odd = rng.choice([1, 99, 100, 199, 200, 800, 801, 3000, 3001, 65_535]) else never
      if rng.below(10) == 0 { odd } else { usual + rng.between(-60, 60) }
    })

    height = rng.choice(["1,68 m", "168.25", "", "not\nknown"]) else never
    millimeters.write_row(with_height(lengths.map(length => "{length}"), height))
    centimeters.write_row(
      with_height(lengths.map(length => samples.in_centimeters(edit rng, length)), height)
    )
  }

  (millimeters.take_text(), centimeters.take_text())
}

fn with_height(take cells: List<Text>, height: Str) -> List<Text> {
  cells.insert(1, height)
  cells
}

test "the same bodies get the same report and warnings in either unit" (seed: u32) with scenarios {
  var rng = random.new(seed)
  (millimeters, centimeters) = in_both_units(edit rng)
  options = each("-n 2", "-n 3 --lock 920,740,1000,410 --hip 15,60", "-n 2 --grade 40,40,40,5")
  with_tool(() => {
    usual = run_command("- {options}", input: millimeters)
    stderr = usual.stderr
      .replace(Oddity.tiny.in_millimeters, Oddity.tiny.in_centimeters)
      .replace(Oddity.huge.in_millimeters, Oddity.huge.in_centimeters)
      .replace("millimeters", "centimeters")

    expect run_command("- --cm {options}", input: centimeters)
      == CommandResult { stdout: usual.stdout, stderr }
  })
}
