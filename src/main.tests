// These tests run the real main on a simulated machine.
import csv
import random
import server/scenarios { CommandResult, run_command }
import ./samples

const five_bodies = """
  bust,waist,hip,back
  900,700,1000,400
  900,700,1000,400
  800,600,900,390
  1000,800,1100,410
  900,700,1100,400
  """

fn with_tool(scene: fn()) {
  scenarios.run(main, autostart: false, files: [("bodies.csv", five_bodies)], scene)
}

fn refusal(exit_code: u8, message: Str) -> CommandResult {
  CommandResult { exit_code, stderr: "sizes: {message}\n" }
}

// The options that ask for some allowances, and the section that the report then begins with.
data Allowing { options: Text, section: Text }

const usual_allowances = Allowing {
  options: "",
  section: """
    Allowances (mm)
             bust  waist  hip  back
      tight    20     25   25    15
      loose    40     50   50    25

    """,
}

const zero_allowances = Allowing {
  options: "--bust 0,0 --waist 0,0 --hip 0,0 --back 0,0",
  section: """
    Allowances (mm)
             bust  waist  hip  back
      tight     0      0    0     0
      loose     0      0    0     0

    """,
}

const waist_allowance = Allowing {
  options: "--bust 0,0 --hip 0,0 --back 0,0",
  section: """
    Allowances (mm)
             bust  waist  hip  back
      tight     0     25    0     0
      loose     0     50    0     0

    """,
}

// The whole report, given all of it from the size chart on.
fn Allowing.above(self, rest: Str) -> Text { "{@section}\n{rest}" }

// The report on these rows, from the size chart on. The run has to succeed with no warning.
fn report_on(rows: [Str], options: Str = "", allowing: Allowing = usual_allowances) -> Text {
  input = "bust,waist,hip,back\n" + rows.join("\n")
  result = run_command("- {allowing.options} {options}", input)
  expect result.exit_code == 0 and result.stderr == ""
  result.stdout.strip_prefix(allowing.above("")) else panic("the allowances come first")
}

test "a whole report" with scenarios {
  expected = """
    Allowances (mm)
             bust  waist  hip  back
      tight    10     25   25     0
      loose    30     50   50     5

    Size chart (body measurements, mm)
      size      bust  waist   hip  back  people  share
      1 locked   810    610   910   392       1  20.0%
      2          900    700  1000   400       2  40.0%
    Fitted: 3 of 5 people (60.0%)

    One more size would fit another 1 person (20.0%)
      size     bust  waist   hip  back
      after 2  1000    800  1100   410

    Still poorly served: 2 people (median measurements, mm)
      against the closest size      bust  waist   hip  back  people  share
      fuller hip                     900    700  1100   400       1  20.0%
      larger than the largest size  1000    800  1100   410       1  20.0%

    """

  with_tool(() => {
    options = "-n 2 --lock 810,610,910,392 --bust 10,30 --back 0,5"
    expect run_command("bodies.csv {options}") == CommandResult { stdout: expected }
    expect run_command("- {options}", input: five_bodies) == CommandResult { stdout: expected }
  })
}

test "the report says when the order of girths shuts somebody out" with scenarios {
  with_tool(() => {
    result =
      run_command("- --lock 900,700,1000,400", input: "bust,waist,hip,back\n1000,600,1000,400")
    expect result.stdout.contains(
      "Fitted: 0 of 1 person (0.0%)\n\nOne more size would fit nobody new"
    )
  })
}

test "a spare size is used if another has to move for it" with scenarios {
  with_tool(() => {
    result = run_command("-", input: "bust,waist,hip,back\n900,760,1000,400\n1000,700,1100,400")
    expect result.stdout.ends_with("Fitted: 2 of 2 people (100.0%)\n")
  })
}

test "a size moves to the very edge of its wearer's allowance" with scenarios {
  expected = """
    Size chart (body measurements, mm)
      size  bust  waist   hip  back  people  share
      1      900    750  1000   400       1  50.0%
      2     1000    750  1100   400       1  50.0%
    Fitted: 2 of 2 people (100.0%)

    """

  with_tool(() => {
    expect report_on(["900,775,1000,400", "1000,700,1100,400"], allowing: waist_allowance)
      == expected
  })
}

test "sizes beyond the neighbor move too" with scenarios {
  expected = """
    Size chart (body measurements, mm)
      size  bust  waist   hip  back  people  share
      1      900    750  1000   400       1  16.6%
      2     1000    750  1100   400       3  50.0%
      3     1100    750  1200   400       2  33.3%
    Fitted: 6 of 6 people (100.0%)

    """

  (small, medium, large) = ("900,775,1000,400", "1000,700,1100,400", "1100,710,1200,400")
  with_tool(() => {
    expect report_on([small, medium, medium, medium, large, large], allowing: waist_allowance)
      == expected
  })
}

test "a full chart says when one more size needs the others to move" with scenarios {
  expected = """
    Size chart (body measurements, mm)
      size  bust  waist   hip  back  people  share
      1     1000    700  1100   400       2  66.6%
    Fitted: 2 of 3 people (66.6%)

    One more size would help only if other sizes moved. Try --sizes 2.

    Still poorly served: 1 person (median measurements, mm)
      against the closest size                  bust  waist   hip  back  people  share
      smaller bust, fuller waist, narrower hip   900    775  1000   400       1  33.3%

    """

  rows = ["900,775,1000,400", "1000,700,1100,400", "1000,700,1100,400"]
  with_tool(() => {
    expect report_on(rows, "--sizes 1", waist_allowance) == expected
    expect report_on(rows, "--sizes 2", waist_allowance)
      .ends_with("Fitted: 3 of 3 people (100.0%)\n")
  })
}

test "a millimeter beyond a wearer's allowance, there's no room" with scenarios {
  expected = """
    Size chart (body measurements, mm)
      size  bust  waist   hip  back  people  share
      1     1000    700  1100   400       2  66.6%
    Fitted: 2 of 3 people (66.6%)

    One more size would fit nobody new, as girths may not shrink between sizes.

    Still poorly served: 1 person (median measurements, mm)
      against the closest size                  bust  waist   hip  back  people  share
      smaller bust, fuller waist, narrower hip   900    776  1000   400       1  33.3%

    """

  rows = ["900,776,1000,400", "1000,700,1100,400", "1000,700,1100,400"]
  with_tool(() => {
    expect report_on(rows, each("", "--sizes 1"), waist_allowance) == expected
  })
}

test "a locked size doesn't move to make room" with scenarios {
  expected = """
    Size chart (body measurements, mm)
      size      bust  waist   hip  back  people  share
      1 locked  1000    700  1100   400       1  50.0%
    Fitted: 1 of 2 people (50.0%)

    One more size would fit nobody new, as girths may not shrink between sizes.

    Still poorly served: 1 person (median measurements, mm)
      against the closest size                  bust  waist   hip  back  people  share
      smaller bust, fuller waist, narrower hip   900    775  1000   400       1  50.0%

    """

  rows = ["900,775,1000,400", "1000,700,1100,400"]
  with_tool(() => {
    expect report_on(rows, "--lock 1000,700,1100,400", waist_allowance) == expected
  })
}

test "one more size may go before the first" with scenarios {
  with_tool(() => {
    result =
      run_command("bodies.csv -n 2 --lock 900,700,1000,400 --lock 1000,800,1100,410 --hip 100,0")
    expect result.stdout.contains("before 1   800    600  900   390\n")
  })
}

test "the report ends with the chart when everybody is fitted" with scenarios {
  with_tool(() => {
    expect run_command("bodies.csv").stdout.ends_with("Fitted: 5 of 5 people (100.0%)\n")
  })
}

test "bodies that can't be read are refused" with scenarios {
  with_tool(() => {
    expect run_command("-", input: "bust,hip")
      == refusal(1, "-: the first line has no column named waist")
    expect run_command("-", input: "bust;waist;hip;back;Hip")
      == refusal(1, "-: the first line has more than one column named hip")
    expect run_command("-", input: "bust,waist,hip,back")
      == refusal(1, "-: there are no bodies in it")
    expect run_command("-", input: "bust,waist,hip,back\n\"9")
      == refusal(1, "-: line 2: a quote isn't closed")
    expect run_command("x") == refusal(2, "\"x\": no such file or folder")
    expect run_command("-", input: "{five_bodies}\n90.5,70,100,40")
      == refusal(1, "-: line 7: bust must be whole millimeters, from 1 to 65535")
  })
}

test "locks that can't be kept are refused" with scenarios {
  with_tool(() => {
    expect run_command("bodies.csv --lock 1,2,3,4 --lock 1,2,3,4")
      == refusal(2, "the size 1,2,3,4 is locked twice")
    expect run_command("bodies.csv --lock 2,1,3,4 --lock 1,2,3,4") == refusal(
      2,
      "the locked sizes 1,2,3,4 and 2,1,3,4 can't be put in order without a girth shrinking",
    )
  })
}

test "a wrong option is refused" with scenarios {
  (arguments, message) = each(
    ("-n 1 --lock 1,1,1,1 --lock 2,2,2,2", "more locked sizes than --sizes allows"),
    ("-n 0", "must be at least 1"),
    ("--lock 900,700,1000", "must be BUST,WAIST,HIP,BACK"),
    ("--hip 20", "must be TIGHT,LOOSE"),
    ("--hip 2.5,5", "must be TIGHT,LOOSE"),
    ("--hip 0,65536", "must be TIGHT,LOOSE"),
    ("--grade 0,0,0,0", "must be any, or four steps"),
    ("--grade -1,40,40,5", "must be any, or four steps"),
  )

  with_tool(() => {
    result = run_command("bodies.csv {arguments}")
    expect result.exit_code == 2 and result.stdout == ""
    expect result.stderr.contains(message)
  })
}

table Oddity | in_millimeters: Str             | in_centimeters: Str {
  tiny       | "under 200 or a back under 100" | "under 20 or a back under 10"
  huge       | "over 3000 or a back over 800"  | "over 300 or a back over 80"
}

// The warning about the tiny or the huge bodies that are on these lines, if there are any.
fn body_warning(oddity: Oddity, lines: [Int], unit: Unit = :millimeters) -> Text {
  first = lines.first() else return ""
  bodies = if lines.size == 1 { "1 body has" } else { "{lines.size} bodies have" }
  (limits, read_as) = match unit {
    :millimeters => (oddity.in_millimeters, "millimeters")
    :centimeters => (oddity.in_centimeters, "centimeters")
  }

  "sizes: warning: {bodies} a bust, waist or hip {limits}, the first on line {first}; lengths are "
    + "read as {read_as}\n"
}

test "a file in centimeters gets a warning, and the same report" with scenarios {
  chart = """
    Size chart (body measurements, mm)
      size  bust  waist  hip  back  people   share
      1      120    100  130    43       2  100.0%
    Fitted: 2 of 2 people (100.0%)

    """

  stdout = usual_allowances.above(chart)
  with_tool(() => {
    expect run_command("-", input: "bust,waist,hip,back\n90,76,100,40\n120,100,130,43\n")
      == CommandResult { stdout, stderr: body_warning(:tiny, [2, 3]) }
  })
}

test "so does a file that's cut off within its last number" with scenarios {
  chart = """
    Size chart (body measurements, mm)
      size  bust  waist   hip  back  people  share
      1      900    760  1000   400       1  50.0%
      2     1000    860  1100    41       1  50.0%
    Fitted: 2 of 2 people (100.0%)

    """

  stdout = usual_allowances.above(chart)
  with_tool(() => {
    expect run_command("-", input: "bust,waist,hip,back\n900,760,1000,400\n1000,860,1100,41")
      == CommandResult { stdout, stderr: body_warning(:tiny, [3]) }
  })
}

test "the warnings count just the bodies that are beyond a limit" (seed: u32) with scenarios {
  var rng = random.new(seed)
  var input = "\n".repeat(rng.below(2)) + "bust,waist,hip,back\n"
  var tiny_lines = List<Int>(), huge_lines = List<Int>()
  for _ in 0..=rng.below(4) {
    input += "\n".repeat(rng.below(2))
    line = input.count("\n") + 1
    var lengths = List<Text>()
    for (least, most) in [(200, 3000), (200, 3000), (200, 3000), (100, 800)] {
      usual = [least, least, least + 1, least + 99, least + 700, most - 1, most, most]
      odd = [least - 99, least - 1, most + 1, 9999]
      length = if rng.below(4) == 0 { odd[rng.below(4)] } else { usual[rng.below(8)] }
      if length < least { tiny_lines.push_unique(line) }
      if length > most { huge_lines.push_unique(line) }
      lengths.push("{length}")
    }

    input += lengths.join(",") + "\n"
  }

  expected = body_warning(:tiny, tiny_lines) + body_warning(:huge, huge_lines)
  with_tool(() => {
    result = run_command(each("-", "- -n 2 --grade 40,40,40,5"), input)
    expect result.exit_code == 0 and result.stderr == expected
  })
}

fn spanning(rows: Str, first: Int, last: Int) -> Text {
  "sizes: warning: {rows} more than one line, the first from line {first} to line {last}; each was "
    + "read as one row, so a stray quote mark may be hiding bodies\n"
}

const with_dittos = """
  bust,waist,hip,back,note
  900,760,1000,400,tall
  910,760,1000,400,"
  920,760,1000,400,"
  930,760,1000,400,short

  """

test "ditto marks that hide a body get a warning, and the same report" with scenarios {
  chart = """
    Size chart (body measurements, mm)
      size  bust  waist   hip  back  people   share
      1      930    760  1000   400       3  100.0%
    Fitted: 3 of 3 people (100.0%)

    """

  stdout = usual_allowances.above(chart)
  with_tool(() => {
    expect run_command("-", input: with_dittos)
      == CommandResult { stdout, stderr: spanning("1 row spans", 3, 4) }
  })
}

test "a file may get every warning, and a refused run gets none" with scenarios {
  input = with_dittos + "90,76,100,4000,\n"
  with_tool(() => {
    expect run_command("-", input).stderr
      == body_warning(:tiny, [6]) + body_warning(:huge, [6]) + spanning("1 row spans", 3, 4)
    expect run_command("-", input + "90,76,100,0,\n")
      == refusal(1, "-: line 7: back must be whole millimeters, from 1 to 65535")
    expect run_command("- --lock 1,2,3,4 --lock 1,2,3,4", input)
      == refusal(2, "the size 1,2,3,4 is locked twice")
  })
}

// Lines with a note first or last, which may have stray quote marks or go on over several lines.
fn hand_typed(edit rng: random.Rng) -> Text {
  is_note_first = rng.below(2) == 0
  var text = ""
  for row in 0..2 + rng.below(5) {
    note = rng.choice(["", "tall", "\"", "\"", "\"", "\"a,b\"", "\"a\nb\"", "\"\n\n\""]) else never
    back = if row == 0 { "back" } else { "400" }
    last = if rng.below(10) == 0 { "\"{back}\n\"" } else { "{back}" }
    lengths = if row == 0 { "bust,waist,hip,{last}" } else { "900,760,1000,{last}" }
    text += "\n".repeat(rng.below(2))
    text += if is_note_first { "{note},{lengths}\n" } else { "{lengths},{note}\n" }
  }

  text.trim_suffix(rng.choice(["", "\n"]) else never)
    .replace("\n", rng.choice(["\n", "\r\n"]) else never)
}

// The first and last line of each row, which goes on for as long as a quote is open.
fn lines_by_row(text: Str) -> List<(Int, Int)> {
  var rows = List<(Int, Int)>(), quotes = 0
  for at, line in text.lines() {
    if quotes % 2 == 1 {
      rows[rows.size - 1].1 = at + 1
    } else if not line.is_empty() {
      rows.push((at + 1, at + 1))
    }

    quotes += line.count("\"")
  }

  rows
}

test "no line is swallowed by another row without a warning" (seed: u32) with scenarios {
  var rng = random.new(seed)
  with_tool(() => {
    for _ in 0..10 {
      input = hand_typed(edit rng)
      result = run_command("-", input)
      if result.exit_code != 0 {
        expect result.exit_code == 1 and result.stdout == ""
        expect result.stderr.starts_with("sizes: -: ") and result.stderr.count("\n") == 1
        continue
      }

      rows = lines_by_row(input)
      expect result.stdout.contains("Fitted: {rows.size - 1} of {rows.size - 1} ")

      long = rows.filter(((first, last)) => first < last)
      expect result.stderr == match long {
        [] => ""
        [(first, last)] => spanning("1 row spans", first, last)
        [(first, last), ..] => spanning("{long.size} rows span", first, last)
      }
    }
  })
}

test "a graded size between two others stays, even if it fits nobody" with scenarios {
  expected = """
    Size chart (body measurements, mm)
      size      bust  waist   hip  back  people  share
      1 locked   920    740  1000   410       2  25.0%
      2          970    790  1050   415       0   0.0%
      3         1020    840  1100   420       2  25.0%
      4         1070    890  1150   425       2  25.0%
    Step: bust 50, waist 50, hip 50, back 5
    Fitted: 6 of 8 people (75.0%)

    One more size would fit another 1 person (12.5%)
      size      bust  waist  hip  back
      before 1   870    690  950   405

    Still poorly served: 2 people (median measurements, mm)
      against the closest size        bust  waist   hip  back  people  share
      smaller bust, fuller hip         960    790  1150   415       1  12.5%
      smaller than the smallest size   865    690   945   400       1  12.5%

    """

  rows = [
    "865,690,945,400", "915,735,995,410", "925,745,1005,408", "1025,845,1105,420",
    "1015,835,1095,425", "1070,890,1150,425", "1075,895,1140,430", "960,790,1150,415",
  ]
  options = "--grade 50,50,50,5 --sizes 4 --lock 920,740,1000,410"
  with_tool(() => { expect report_on(rows, options) == expected })
}

test "open steps are chosen, and the back's may be negative" with scenarios {
  expected = """
    Size chart (body measurements, mm)
      size  bust  waist   hip  back  people  share
      1      900    700  1000   410       1  25.0%
      2      940    745  1035   408       1  25.0%
      3      980    790  1070   406       0   0.0%
      4     1020    835  1105   404       1  25.0%
      5     1060    880  1140   402       1  25.0%
    Step: bust 40, waist 45, hip 35, back -2
    Fitted: 4 of 4 people (100.0%)

    """

  rows = ["900,700,1000,410", "940,745,1035,408", "1020,835,1105,404", "1060,880,1140,402"]
  options = "--grade any --sizes 5"
  with_tool(() => { expect report_on(rows, options, zero_allowances) == expected })
}

test "two locks get the best of the steps that lead through them" with scenarios {
  expected = """
    Size chart (body measurements, mm)
      size      bust  waist   hip  back  people  share
      1 locked   920    740  1000   410       1  16.6%
      2          960    790  1040   412       1  16.6%
      3         1000    840  1080   414       1  16.6%
      4 locked  1040    890  1120   416       1  16.6%
    Step: bust 40, waist 50, hip 40, back 2
    Fitted: 4 of 6 people (66.6%)

    One more size would fit another 1 person (16.6%)
      size     bust  waist   hip  back
      after 4  1080    940  1160   418

    Still poorly served: 2 people (median measurements, mm)
      against the closest size        bust  waist   hip  back  people  share
      larger than the largest size    1085    945  1165   418       1  16.6%
      smaller than the smallest size   880    690   960   408       1  16.6%

    """

  rows = [
    "880,690,960,408", "920,740,1000,410", "965,800,1045,412", "1010,850,1090,414",
    "1040,890,1120,416", "1085,945,1165,418",
  ]
  narrow = Allowing {
    options: "--bust 10,10 --waist 10,10 --hip 10,10 --back 5,5",
    section: """
      Allowances (mm)
               bust  waist  hip  back
        tight    10     10   10     5
        loose    10     10   10     5

      """,
  }

  options = "--grade any --sizes 4 --lock 1040,890,1120,416 --lock 920,740,1000,410"
  with_tool(() => { expect report_on(rows, options, narrow) == expected })
}

test "a graded chart goes past a size that fits nobody, and no further than it must"
    with scenarios {
  expected = """
    Size chart (body measurements, mm)
      size      bust  waist   hip  back  people  share
      1          820    640   900   400       2  50.0%
      2          870    690   950   405       0   0.0%
      3 locked   920    740  1000   410       1  25.0%
    Step: bust 50, waist 50, hip 50, back 5
    Fitted: 3 of 4 people (75.0%)

    One more size at either end would fit nobody new.

    Still poorly served: 1 person (median measurements, mm)
      against the closest size      bust  waist   hip  back  people  share
      larger than the largest size  1170    990  1250   435       1  25.0%

    """

  rows = ["920,740,1000,410", "820,640,900,400", "825,645,905,402", "1170,990,1250,435"]
  options = "--grade 50,50,50,5 --sizes 5 --lock 920,740,1000,410"
  with_tool(() => { expect report_on(rows, options) == expected })
}

test "a chart of one size has no steps yet" with scenarios {
  expected = """
    Size chart (body measurements, mm)
      size  bust  waist   hip  back  people  share
      1      900    700  1000   400       3  50.0%
    Step: bust 50, waist any, hip any, back any
    Fitted: 3 of 6 people (50.0%)

    One more size would fit another 1 person (16.6%)
      size     bust  waist   hip  back
      after 1   950    760  1040   405

    Still poorly served: 3 people (median measurements, mm)
      against the closest size      bust  waist   hip  back  people  share
      larger than the largest size  1000    800  1100   410       3  50.0%

    """

  rows = [
    "900,700,1000,400", "900,700,1000,400", "900,700,1000,400", "950,760,1040,405",
    "1000,800,1100,410", "1000,800,1100,410",
  ]
  options = "--grade 50,any,any,any --sizes 1"
  with_tool(() => { expect report_on(rows, options, zero_allowances) == expected })
}

test "a graded chart leaves its first choice for a better pair" with scenarios {
  expected = """
    Size chart (body measurements, mm)
      size  bust  waist   hip  back  people  share
      1      940    740  1040   415       2  28.5%
      2      980    780  1080   420       2  28.5%
    Step: bust 40, waist 40, hip 40, back 5
    Fitted: 4 of 7 people (57.1%)

    One more size would fit another 1 person (14.2%)
      size      bust  waist   hip  back
      before 1   900    700  1000   410

    Still poorly served: 3 people (median measurements, mm)
      against the closest size        bust  waist  hip  back  people  share
      smaller than the smallest size   800    600  900   400       3  42.8%

    """

  rows = [
    "800,600,900,400", "800,600,900,400", "900,700,1000,410", "940,740,1040,415",
    "940,740,1040,415", "980,780,1080,420", "980,780,1080,420",
  ]
  options = "--grade 40,40,40,5 --sizes 2"
  with_tool(() => { expect report_on(rows, options, zero_allowances) == expected })
}

test "locks that no graded chart can hold are refused before the file is read" with scenarios {
  (small, large) = ("--lock 920,740,1000,410", "--lock 1040,890,1120,416")
  (options, reason) = each(
    ("40,40,40,any --sizes 8 {small} {large}", "steps of 40,40,40,any don't lead through them all"),
    (
      "any --sizes 3 {small} --lock 960,790,1040,412 {large}",
      "that takes 4 sizes, and --sizes allows 3",
    ),
    ("any --sizes 1 {small} {large}", "that takes 2 sizes, and --sizes allows 1"),
    (
      "any {small} --lock 961,790,1040,412 {large}",
      "no equal steps of whole millimeters lead through them all",
    ),
    ("any {small} {small}", "the size 920,740,1000,410 is locked twice"),
    (
      "any --lock 2,1,3,4 --lock 1,2,3,4",
      "the locked sizes 1,2,3,4 and 2,1,3,4 can't be put in order without a girth shrinking",
    ),
  )

  with_tool(() => {
    expect run_command("{each("bodies.csv", "missing.csv")} --grade {options}")
      == refusal(2, "--grade can't keep the locked sizes: {reason}")
  })
}

test "a graded chart is placed for comfort" with scenarios {
  rows = ["800,600,900,400", "900,690,1010,404", "1000,780,1120,408"]
  with_tool(() => {
    expect report_on(rows, "--grade any").lines()[2..6] == [
      "  1      800    600   900   400       1  33.3%",
      "  2      900    690  1010   404       1  33.3%",
      "  3     1000    780  1120   408       1  33.3%",
      "Step: bust 100, waist 90, hip 110, back 4",
    ]
  })
}

test "so is one size that fits everybody" with scenarios {
  rows = ["900,700,1000,400", "910,690,1000,404"]
  with_tool(() => {
    expect report_on(rows, "--grade {each("any", "40,40,40,5")}").lines()[2]
      == "  1      910    700  1000   404       2  100.0%"
  })
}

// Checks that these centimeters give this result, both from a file and from standard input.
fn expect_from_centimeters(input: Str, options: Str, expected: CommandResult) {
  with_tool(() => {
    scenarios.write_file("tape.csv", input)
    expect run_command("tape.csv --cm {options}") == expected
    expect run_command("- --cm {options}", input) == expected
  })
}

test "centimeters may have decimals, and the report is in millimeters" with scenarios {
  input = """
    bust,waist,hip,back
    92,74,100,41
    92.5,74.1,100.3,38.7
    92.50,74.10, 100.300 ,38.7

    """

  chart = """
    Size chart (body measurements, mm)
      size  bust  waist   hip  back  people  share
      1      920    740  1000   410       1  33.3%
      2      925    741  1003   387       2  66.6%
    Fitted: 3 of 3 people (100.0%)

    """

  stdout = zero_allowances.above(chart)
  expect_from_centimeters(input, zero_allowances.options, CommandResult { stdout })
}

test "locks, steps and allowances stay in millimeters" with scenarios {
  input = """
    bust,waist,hip,back
    94,76.5,102.5,42.5
    94.1,76.5,102.5,42.5
    88,69,95,38.5
    88,69,95,38.4

    """

  chart = """
    Size chart (body measurements, mm)
      size      bust  waist   hip  back  people  share
      1 locked   920    740  1000   410       2  50.0%
    Step: bust 40, waist 40, hip 40, back 5
    Fitted: 2 of 4 people (50.0%)

    One more size would fit another 1 person (25.0%)
      size     bust  waist   hip  back
      after 1   960    780  1040   415

    Still poorly served: 2 people (median measurements, mm)
      against the closest size      bust  waist   hip  back  people  share
      larger than the largest size   941    765  1025   425       1  25.0%
      shorter back                   880    690   950   384       1  25.0%

    """

  stdout = usual_allowances.above(chart)
  expect_from_centimeters(
    input,
    "--sizes 1 --lock 920,740,1000,410 --grade 40,40,40,5",
    CommandResult { stdout },
  )
}

test "one file may use both decimal marks, and anything in its other columns" with scenarios {
  input = """
    Name;Hip;Bust;Height;Waist;Back
    A;100,5;92,5;1,68 m;74;41
    B;104.5;96,0;n/a;78,2;41.5

    """

  chart = """
    Size chart (body measurements, mm)
      size  bust  waist   hip  back  people  share
      1      925    740  1005   410       1  50.0%
      2      960    782  1045   415       1  50.0%
    Fitted: 2 of 2 people (100.0%)

    """

  stdout = zero_allowances.above(chart)
  expect_from_centimeters(input, zero_allowances.options, CommandResult { stdout })
}

test "a decimal comma is quoted where commas separate the cells" with scenarios {
  input = """
    bust,waist,hip,back
    "92,5","74,5",100,41
    "94,5",77,"102,5",42.5

    """

  chart = """
    Size chart (body measurements, mm)
      size      bust  waist   hip  back  people   share
      1 locked   925    745  1000   410       2  100.0%
    Fitted: 2 of 2 people (100.0%)

    """

  stdout = usual_allowances.above(chart)
  expect_from_centimeters(input, "--sizes 1 --lock 925,745,1000,410", CommandResult { stdout })
}

test "the warnings about small and huge bodies speak in the file's unit" with scenarios {
  input = """
    bust,waist,hip,back
    20,20,20,10
    0.1,19.9,20,10
    6553.5,6553.5,6553.5,6553.5

    """

  chart = """
    Size chart (body measurements, mm)
      size   bust  waist    hip   back  people  share
      1         1    199    200    100       1  33.3%
      2       200    200    200    100       1  33.3%
      3     65535  65535  65535  65535       1  33.3%
    Fitted: 3 of 3 people (100.0%)

    """

  stdout = zero_allowances.above(chart)
  stderr = body_warning(:tiny, [3], :centimeters) + body_warning(:huge, [4], :centimeters)
  expect_from_centimeters(input, zero_allowances.options, CommandResult { stdout, stderr })
}

test "a mistake in centimeters names its line and its measurement" with scenarios {
  (rows, place) = each(
    ("92,74,100,41\n92,74,6553.6,41", "line 3: hip"),
    ("92 cm,74,100,41", "line 2: bust"),
    ("92,.5,100,41", "line 2: waist"),
    ("92,74,100,0.0", "line 2: back"),
    ("92,74,100,41\n\n92.55,74,100,41", "line 4: bust"),
  )

  with_tool(() => {
    expect run_command("- --cm", input: "bust,waist,hip,back\n{rows}\n")
      == refusal(1, "-: {place} must be centimeters, from 0.1 to 6553.5 in steps of 0.1")
  })
}

test "an unquoted decimal comma makes a cell too many" with scenarios {
  with_tool(() => {
    expect run_command("- --cm", input: "bust,waist,hip,back\n92,5,74,100,41\n")
      == refusal(1, "-: line 2: a row has a different number of cells than the header")
  })
}

test "only --cm allows decimals, and only in the file" with scenarios {
  input = "bust,waist,hip,back\n92.5,74,100,41\n"
  wrong = each("--cm=1", "--cm --lock 92.5,74,100,41", "--cm --hip 2.5,5", "--cm --grade 4,4,4,0.5")
  with_tool(() => {
    expect run_command("-", input)
      == refusal(1, "-: line 2: bust must be whole millimeters, from 1 to 65535")

    result = run_command("- {wrong}", input)
    expect result.exit_code == 2 and result.stdout == ""
  })
}

// The same bodies in millimeters and in centimeters. Some are near the limits of the warnings.
fn in_both_units(edit rng: random.Rng) -> (Text, Text) {
  separator: csv.Separator = if rng.below(2) == 0 { ',' } else { ';' }
  var millimeters = csv.Writer.for_programs(separator)
  var centimeters = csv.Writer.for_programs(separator)
  millimeters.write_row(["hip", "height", "bust", "back", "waist"])
  centimeters.write_row(["hip", "height", "bust", "back", "waist"])
  for _ in 0..=rng.below(6) {
    lengths = [1000, 920, 410, 740].map(usual => {
      odd = rng.choice([1, 99, 100, 199, 200, 800, 801, 3000, 3001, 65_535]) else never
      if rng.below(10) == 0 { odd } else { usual + rng.between(-60, 60) }
    })

    height = rng.choice(["1,68 m", "168.25", "", "not\nknown"]) else never
    millimeters.write_row(with_height(lengths.map(length => "{length}"), height))
    centimeters.write_row(
      with_height(lengths.map(length => samples.in_centimeters(edit rng, length)), height)
    )
  }

  (millimeters.take_text(), centimeters.take_text())
}

fn with_height(take cells: List<Text>, height: Str) -> List<Text> {
  cells.insert(1, height)
  cells
}

test "the same bodies get the same report and warnings in either unit" (seed: u32) with scenarios {
  var rng = random.new(seed)
  (millimeters, centimeters) = in_both_units(edit rng)
  options = each("-n 2", "-n 3 --lock 920,740,1000,410 --hip 15,60", "-n 2 --grade 40,40,40,5")
  with_tool(() => {
    usual = run_command("- {options}", input: millimeters)
    stderr = usual.stderr
      .replace(Oddity.tiny.in_millimeters, Oddity.tiny.in_centimeters)
      .replace(Oddity.huge.in_millimeters, Oddity.huge.in_centimeters)
      .replace("millimeters", "centimeters")

    expect run_command("- --cm {options}", input: centimeters)
      == CommandResult { stdout: usual.stdout, stderr }
  })
}

test "huge bodies get a warning, and are still counted" with scenarios {
  input = """
    bust,waist,hip,back
    3000,3000,3000,800
    3000,3000,3001,800
    900,700,1000,801
    9999,9999,9999,9999

    """

  chart = """
    Size chart (body measurements, mm)
      size  bust  waist   hip  back  people  share
      1      900    700  1000   801       1  25.0%
      2     3000   3000  3000   800       1  25.0%
      3     3000   3000  3001   800       1  25.0%
      4     9999   9999  9999  9999       1  25.0%
    Fitted: 4 of 4 people (100.0%)

    """

  stdout = zero_allowances.above(chart)
  with_tool(() => {
    expect run_command("- {zero_allowances.options}", input)
      == CommandResult { stdout, stderr: body_warning(:huge, [3, 4, 5]) }
  })
}

test "millimeters that are read as centimeters get a warning" with scenarios {
  chart = """
    Size chart (body measurements, mm)
      size  bust  waist    hip  back  people   share
      1     9000   7000  10000  4000       1  100.0%
    Step: bust 40, waist 40, hip 40, back 5
    Fitted: 1 of 1 person (100.0%)

    """

  stderr = body_warning(:huge, [2], :centimeters)
  expect_from_centimeters(
    "bust,waist,hip,back\n900,700,1000,400\n",
    "--grade 40,40,40,5 {zero_allowances.options}",
    CommandResult { stdout: zero_allowances.above(chart), stderr },
  )
}

test "each size ends where it's most comfortable for those who are counted under it"
    with scenarios {
  expected = """
    Size chart (body measurements, mm)
      size  bust  waist   hip  back  people  share
      1      960    745  1030   410       3  75.0%
      2      985    785  1080   400       1  25.0%
    Fitted: 4 of 4 people (100.0%)

    """

  rows = ["925,695,1015,400", "960,750,995,410", "985,785,1080,400", "930,755,1030,410"]
  with_tool(() => { expect report_on(rows, "--sizes 2") == expected })
}

test "the offer may be a size that's far from any one body" with scenarios {
  expected = """
    Size chart (body measurements, mm)
      size      bust  waist   hip  back  people  share
      1 locked  1200   1020  1280   425       1  25.0%
    Fitted: 1 of 4 people (25.0%)

    One more size would fit another 2 people (50.0%)
      size      bust  waist   hip  back
      before 1   920    750  1010   410

    Still poorly served: 3 people (median measurements, mm)
      against the closest size        bust  waist   hip  back  people  share
      smaller than the smallest size   940    775  1035   415       3  75.0%

    """

  rows = ["880,700,960,385", "940,775,1035,425", "1040,860,1120,415", "1200,1020,1280,425"]
  with_tool(() => {
    expect report_on(rows, "--sizes 1 --lock 1200,1020,1280,425") == expected
  })
}

test "the chart doesn't keep a worse size than it offers" with scenarios {
  expected = """
    Size chart (body measurements, mm)
      size  bust  waist  hip  back  people  share
      1      910    730  980   405       2  66.6%
    Fitted: 2 of 3 people (66.6%)

    One more size would fit another 1 person (33.3%)
      size     bust  waist   hip  back
      after 1  1005    810  1095   435

    Still poorly served: 1 person (median measurements, mm)
      against the closest size      bust  waist   hip  back  people  share
      larger than the largest size  1005    810  1095   435       1  33.3%

    """

  rows = ["870,705,935,390", "1005,810,1095,435", "915,730,980,405"]
  with_tool(() => { expect report_on(rows, "--sizes 1") == expected })
}

test "nor does it where too many are poorly served for a full search" with scenarios {
  figures: [Str] = ["870,705,935,390", "1005,810,1095,435", "915,730,980,405"]
  rows = List.filled_by(300, at => figures[at % 3])
  with_tool(() => {
    expect report_on(rows, "--sizes 1").lines()[2]
      == "  1      910    730  980   405     200  66.6%"
  })
}

test "a typo doesn't shut the other bodies out" with scenarios {
  input = """
    bust,waist,hip,back
    900,720,980,400
    960,780,1040,400
    1020,840,1100,400
    1080,900,1160,400
    8400,660,920,400

    """

  with_tool(() => {
    expect run_command("-", input).stdout.contains("Fitted: 4 of 5 people")
  })
}

test "it's left out, and gets a warning" with scenarios {
  input = """
    bust,waist,hip,back
    900,720,980,400
    960,780,1040,400
    1020,840,1100,400
    8400,660,920,400

    """

  chart = """
    Size chart (body measurements, mm)
      size  bust  waist   hip  back  people  share
      1      900    720   980   400       1  25.0%
      2      960    780  1040   400       1  25.0%
      3     1020    840  1100   400       1  25.0%
    Fitted: 3 of 4 people (75.0%)

    One more size would fit nobody new, as girths may not shrink between sizes.

    Still poorly served: 1 person (median measurements, mm)
      against the closest size                   bust  waist  hip  back  people  share
      fuller bust, narrower waist, narrower hip  8400    660  920   400       1  25.0%

    """

  stdout = zero_allowances.above(chart)
  with_tool(() => {
    expect run_command("- {zero_allowances.options}", input)
      == CommandResult { stdout, stderr: body_warning(:huge, [5]) }
  })
}

const with_full_busts: [Str] = [
  "840,700,940,400", "950,770,1040,410", "1000,810,1060,405", "1040,840,1120,415",
  "1400,750,1030,430", "1400,750,1030,430",
]

test "a size for two people gives way to three sizes for one each" with scenarios {
  expected = """
    Size chart (body measurements, mm)
      size  bust  waist   hip  back  people  share
      1      840    700   940   400       1  16.6%
      2      950    770  1040   410       1  16.6%
      3     1000    810  1060   405       1  16.6%
      4     1040    840  1120   415       1  16.6%
    Fitted: 4 of 6 people (66.6%)

    One more size would fit nobody new, as girths may not shrink between sizes.

    Still poorly served: 2 people (median measurements, mm)
      against the closest size                                bust  waist   hip  back  people  share
      fuller bust, narrower waist, narrower hip, longer back  1400    750  1030   430       2  33.3%

    """

  with_tool(() => {
    expect report_on(with_full_busts, each("", "--sizes 4"), zero_allowances) == expected
    expect report_on(with_full_busts, "--sizes 3", zero_allowances)
      .contains("Fitted: 3 of 6 people")
  })
}

test "a locked size doesn't give way" with scenarios {
  expected = """
    Size chart (body measurements, mm)
      size      bust  waist   hip  back  people  share
      1          840    700   940   400       1  16.6%
      2 locked  1400    750  1030   430       2  33.3%
    Fitted: 3 of 6 people (50.0%)

    One more size would fit nobody new, as girths may not shrink between sizes.

    Still poorly served: 3 people (median measurements, mm)
      against the closest size                              bust  waist   hip  back  people  share
      smaller bust, fuller waist, fuller hip, shorter back  1000    810  1060   410       3  50.0%

    """

  with_tool(() => {
    expect report_on(with_full_busts, "--lock 1400,750,1030,430", zero_allowances) == expected
  })
}
