// Surveys in centimeters. Their warnings are tested in warnings.tests.
import server/scenarios { CommandResult, run_command }
import ../main { expect_from_centimeters, refusal, usual_allowances, with_tool, zero_allowances }

test "centimeters may have decimals, and the report is in millimeters" with scenarios {
  input = """
    bust,waist,hip,back
    92,74,100,41
    92.5,74.1,100.3,38.7
    92.50,74.10, 100.300 ,38.7

    """

  chart = """
    Size chart (body measurements, mm)
      size  bust  waist   hip  back  people  share
      1      920    740  1000   410       1  33.3%
      2      925    741  1003   387       2  66.6%
    Fitted: 3 of 3 people (100.0%)

    """

  stdout = zero_allowances.above(chart)
  expect_from_centimeters(input, zero_allowances.options, CommandResult { stdout })
}

test "with --cm, locks, steps and allowances stay in millimeters" with scenarios {
  input = """
    bust,waist,hip,back
    94,76.5,102.5,42.5
    94.1,76.5,102.5,42.5
    88,69,95,38.5
    88,69,95,38.4

    """

  chart = """
    Size chart (body measurements, mm)
      size      bust  waist   hip  back  people  share
      1 locked   920    740  1000   410       2  50.0%
    Step: bust 40, waist 40, hip 40, back 5
    Fitted: 2 of 4 people (50.0%)

    One more size would fit another 1 person (25.0%)
      size     bust  waist   hip  back
      after 1   960    780  1040   415

    Still poorly served: 2 people (median measurements, mm)
      against the closest size      bust  waist   hip  back  people  share
      larger than the largest size   941    765  1025   425       1  25.0%
      shorter back                   880    690   950   384       1  25.0%

    """

  stdout = usual_allowances.above(chart)
  expect_from_centimeters(
    input,
    "--sizes 1 --lock 920,740,1000,410 --grade 40,40,40,5",
    CommandResult { stdout },
  )
}

test "one file may use both decimal marks, and anything in its other columns" with scenarios {
  input = """
    Name;Hip;Bust;Height;Waist;Back
    A;100,5;92,5;1,68 m;74;41
    B;104.5;96,0;n/a;78,2;41.5

    """

  chart = """
    Size chart (body measurements, mm)
      size  bust  waist   hip  back  people  share
      1      925    740  1005   410       1  50.0%
      2      960    782  1045   415       1  50.0%
    Fitted: 2 of 2 people (100.0%)

    """

  stdout = zero_allowances.above(chart)
  expect_from_centimeters(input, zero_allowances.options, CommandResult { stdout })
}

test "a decimal comma is quoted where commas separate the cells" with scenarios {
  input = """
    bust,waist,hip,back
    "92,5","74,5",100,41
    "94,5",77,"102,5",42.5

    """

  chart = """
    Size chart (body measurements, mm)
      size      bust  waist   hip  back  people   share
      1 locked   925    745  1000   410       2  100.0%
    Fitted: 2 of 2 people (100.0%)

    """

  stdout = usual_allowances.above(chart)
  expect_from_centimeters(input, "--sizes 1 --lock 925,745,1000,410", CommandResult { stdout })
}

test "an unquoted decimal comma makes a cell too many" with scenarios {
  with_tool(() => {
    expect run_command("- --cm", input: "bust,waist,hip,back\n92,5,74,100,41\n")
      == refusal(1, "-: line 2: a row has a different number of cells than the header")
  })
}

test "a mistake in centimeters names its line and its measurement" with scenarios {
  (rows, place) = each(
    ("92,74,100,41\n92,74,6553.6,41", "line 3: hip"),
    ("92 cm,74,100,41", "line 2: bust"),
    ("92,.5,100,41", "line 2: waist"),
    ("92,74,100,0.0", "line 2: back"),
    ("92,74,100,41\n\n92.55,74,100,41", "line 4: bust"),
  )

  with_tool(() => {
    expect run_command("- --cm", input: "bust,waist,hip,back\n{rows}\n")
      == refusal(1, "-: {place} must be centimeters, from 0.1 to 6553.5 in steps of 0.1")
  })
}

test "only --cm allows decimals, and only in the file" with scenarios {
  input = "bust,waist,hip,back\n92.5,74,100,41\n"
  wrong = each("--cm=1", "--cm --lock 92.5,74,100,41", "--cm --hip 2.5,5", "--cm --grade 4,4,4,0.5")
  with_tool(() => {
    expect run_command("-", input)
      == refusal(1, "-: line 2: bust must be whole millimeters, from 1 to 65535")

    result = run_command("- {wrong}", input)
    expect result.exit_code == 2 and result.stdout == ""
  })
}
