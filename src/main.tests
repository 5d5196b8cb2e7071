// What the tests in end_to_end/ share. They run the real main on a simulated machine.
import server/scenarios { CommandResult, run_command }

pub const five_bodies = """
  bust,waist,hip,back
  900,700,1000,400
  900,700,1000,400
  800,600,900,390
  1000,800,1100,410
  900,700,1100,400
  """

pub fn with_tool(scene: fn()) {
  scenarios.run(main, autostart: false, files: [("bodies.csv", five_bodies)], scene)
}

pub fn refusal(exit_code: u8, message: Str) -> CommandResult {
  CommandResult { exit_code, stderr: "sizes: {message}\n" }
}

// The options that ask for some allowances, and the section that the report then begins with.
pub data Allowing { options: Text, section: Text }

pub const usual_allowances = Allowing {
  options: "",
  section: """
    Allowances (mm)
             bust  waist  hip  back
      tight    20     25   25    15
      loose    40     50   50    25

    """,
}

pub const zero_allowances = Allowing {
  options: "--bust 0,0 --waist 0,0 --hip 0,0 --back 0,0",
  section: """
    Allowances (mm)
             bust  waist  hip  back
      tight     0      0    0     0
      loose     0      0    0     0

    """,
}

pub const waist_allowance = Allowing {
  options: "--bust 0,0 --hip 0,0 --back 0,0",
  section: """
    Allowances (mm)
             bust  waist  hip  back
      tight     0     25    0     0
      loose     0     50    0     0

    """,
}

// The whole report, given all of it from the size chart on.
pub fn Allowing.above(self, rest: Str) -> Text { "{@section}\n{rest}" }

// The report on these rows, from the size chart on. The run has to succeed with no warning.
pub fn report_on(rows: [Str], options: Str = "", allowing: Allowing = usual_allowances) -> Text {
  input = "bust,waist,hip,back\n" + rows.join("\n")
  result = run_command("- {allowing.options} {options}", input)
  expect result.exit_code == 0 and result.stderr == ""
  result.stdout.strip_prefix(allowing.above("")) else panic("the allowances come first")
}

// Checks that these centimeters give this result, both from a file and from standard input.
pub fn expect_from_centimeters(input: Str, options: Str, expected: CommandResult) {
  with_tool(() => {
    scenarios.write_file("tape.csv", input)
    expect run_command("tape.csv --cm {options}") == expected
    expect run_command("- --cm {options}", input) == expected
  })
}
