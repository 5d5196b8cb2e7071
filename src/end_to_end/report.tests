// The report as a whole.
import server/scenarios { CommandResult, run_command }
import ../main { five_bodies, with_tool }

test "a file and standard input get the same whole report" with scenarios {
  expected = """
    Allowances (mm)
             bust  waist  hip  back
      tight    10     25   25     0
      loose    30     50   50     5

    Size chart (body measurements, mm)
      size      bust  waist   hip  back  people  share
      1 locked   810    610   910   392       1  20.0%
      2          900    700  1000   400       2  40.0%
    Fitted: 3 of 5 people (60.0%)

    One more size would fit another 1 person (20.0%)
      size     bust  waist   hip  back
      after 2  1000    800  1100   410

    Still poorly served: 2 people (median measurements, mm)
      against the closest size      bust  waist   hip  back  people  share
      fuller hip                     900    700  1100   400       1  20.0%
      larger than the largest size  1000    800  1100   410       1  20.0%

    """

  with_tool(() => {
    options = "-n 2 --lock 810,610,910,392 --bust 10,30 --back 0,5"
    expect run_command("bodies.csv {options}") == CommandResult { stdout: expected }
    expect run_command("- {options}", input: five_bodies) == CommandResult { stdout: expected }
  })
}

test "the report ends with the chart when everybody is fitted" with scenarios {
  with_tool(() => {
    expect run_command("bodies.csv").stdout.ends_with("Fitted: 5 of 5 people (100.0%)\n")
  })
}
