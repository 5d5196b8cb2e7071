// The report as a whole.
import server/scenarios { CommandResult, run_command }
import ../main { five_bodies, report_on, with_tool, zero_allowances }

test "a file and standard input get the same whole report" with scenarios {
  expected = """
    Allowances (mm)
             bust  waist  hip  back
      tight    10     25   25     0
      loose    30     50   50     5

    Size chart (body measurements, mm)
      size      bust  waist   hip  back  people  share
      1 locked   810    610   910   392       1  20.0%
      2          900    700  1000   400       2  40.0%
    Fitted: 3 of 5 people (60.0%)

    One more size would fit another 1 person (20.0%)
      size     bust  waist   hip  back
      after 2  1000    800  1100   410

    Still poorly served: 2 people (median measurements, mm)
      against the closest size      bust  waist   hip  back  people  share
      fuller hip                     900    700  1100   400       1  20.0%
      larger than the largest size  1000    800  1100   410       1  20.0%

    """

  with_tool(() => {
    options = "-n 2 --lock 810,610,910,392 --bust 10,30 --back 0,5"
    expect run_command("bodies.csv {options}") == CommandResult { stdout: expected }
    expect run_command("- {options}", input: five_bodies) == CommandResult { stdout: expected }
  })
}

test "the report ends with the chart when everybody is fitted" with scenarios {
  with_tool(() => {
    expect run_command("bodies.csv").stdout.ends_with("Fitted: 5 of 5 people (100.0%)\n")
  })
}

test "someone whom two sizes fit is counted under the more comfortable, or the later"
    with scenarios {
  expected = """
    Size chart (body measurements, mm)
      size      bust  waist   hip  back  people  share
      1 locked   900    700  1000   400       1  33.3%
      2 locked   920    700  1000   400       2  66.6%
    Fitted: 3 of 3 people (100.0%)

    """

  rows = ["904,700,1000,400", "905,700,1000,400", "910,700,1000,400"]
  options = "-n 2 --lock 920,700,1000,400 --lock 900,700,1000,400"
  with_tool(() => { expect report_on(rows, options) == expected })
}

test "the ten commonest shapes are listed, and ties go in alphabetical order" with scenarios {
  expected = """
    Size chart (body measurements, mm)
      size      bust  waist   hip  back  people  share
      1 locked   900    700  1000   400       1   7.1%
    Fitted: 1 of 14 people (7.1%)

    One more size would fit another 2 people (14.2%)
      size     bust  waist   hip  back
      after 1   950    700  1000   400

    Still poorly served: 13 people (median measurements, mm)
      against the closest size      bust  waist   hip  back  people  share
      fuller bust                    950    700  1000   400       2  14.2%
      fuller bust, narrower waist    950    650  1000   400       1   7.1%
      fuller hip                     900    700  1050   400       1   7.1%
      fuller waist                   900    750  1000   400       1   7.1%
      larger than the largest size   950    750  1050   400       1   7.1%
      longer back                    900    700  1000   450       1   7.1%
      narrower hip                   900    700   950   400       1   7.1%
      narrower waist                 900    650  1000   400       1   7.1%
      shorter back                   900    700  1000   350       1   7.1%
      smaller bust                   850    700  1000   400       1   7.1%
      2 other shapes                                              2  14.2%

    """

  rows = [
    "950,700,1000,400", "950,700,1000,400", "850,700,1000,400", "900,750,1000,400",
    "900,650,1000,400", "900,700,1050,400", "900,700,950,400", "900,700,1000,450",
    "900,700,1000,350", "950,650,1000,400", "850,750,1000,400", "950,750,1050,400",
    "850,650,950,400", "900,700,1000,400",
  ]
  options = "--sizes 1 --lock 900,700,1000,400"
  with_tool(() => { expect report_on(rows, options, zero_allowances) == expected })
}

test "a spreadsheet's export with tabs and a byte-order mark gets a report" with scenarios {
  chart = """
    Size chart (body measurements, mm)
      size  bust  waist   hip  back  people  share
      1      900    700  1000   400       1  50.0%
      2      960    760  1060   390       1  50.0%
    Fitted: 2 of 2 people (100.0%)

    """

  input = "\u{feff}Back\tHIP\tid\tWaist\tbust\r\n"
    + "400\t1000\ta,b\t700\t900\r\n\r\n390\t1060\tc\t760\t960\r\n"
  with_tool(() => {
    expect run_command("- {zero_allowances.options}", input)
      == CommandResult { stdout: zero_allowances.above(chart) }
  })
}
