// Charts with --grade.
import server/scenarios
import ../main { Allowing, report_on, with_tool, zero_allowances }

test "a graded size between two others stays, even if it fits nobody" with scenarios {
  expected = """
    Size chart (body measurements, mm)
      size      bust  waist   hip  back  people  share
      1 locked   920    740  1000   410       2  25.0%
      2          970    790  1050   415       0   0.0%
      3         1020    840  1100   420       2  25.0%
      4         1070    890  1150   425       2  25.0%
    Step: bust 50, waist 50, hip 50, back 5
    Fitted: 6 of 8 people (75.0%)

    One more size would fit another 1 person (12.5%)
      size      bust  waist  hip  back
      before 1   870    690  950   405

    Still poorly served: 2 people (median measurements, mm)
      against the closest size        bust  waist   hip  back  people  share
      smaller bust, fuller hip         960    790  1150   415       1  12.5%
      smaller than the smallest size   865    690   945   400       1  12.5%

    """

  rows = [
    "865,690,945,400", "915,735,995,410", "925,745,1005,408", "1025,845,1105,420",
    "1015,835,1095,425", "1070,890,1150,425", "1075,895,1140,430", "960,790,1150,415",
  ]
  options = "--grade 50,50,50,5 --sizes 4 --lock 920,740,1000,410"
  with_tool(() => { expect report_on(rows, options) == expected })
}

test "open steps are chosen, and the back's may be negative" with scenarios {
  expected = """
    Size chart (body measurements, mm)
      size  bust  waist   hip  back  people  share
      1      900    700  1000   410       1  25.0%
      2      940    745  1035   408       1  25.0%
      3      980    790  1070   406       0   0.0%
      4     1020    835  1105   404       1  25.0%
      5     1060    880  1140   402       1  25.0%
    Step: bust 40, waist 45, hip 35, back -2
    Fitted: 4 of 4 people (100.0%)

    """

  rows = ["900,700,1000,410", "940,745,1035,408", "1020,835,1105,404", "1060,880,1140,402"]
  options = "--grade any --sizes 5"
  with_tool(() => { expect report_on(rows, options, zero_allowances) == expected })
}

test "two locks get the best of the steps that lead through them" with scenarios {
  expected = """
    Size chart (body measurements, mm)
      size      bust  waist   hip  back  people  share
      1 locked   920    740  1000   410       1  16.6%
      2          960    790  1040   412       1  16.6%
      3         1000    840  1080   414       1  16.6%
      4 locked  1040    890  1120   416       1  16.6%
    Step: bust 40, waist 50, hip 40, back 2
    Fitted: 4 of 6 people (66.6%)

    One more size would fit another 1 person (16.6%)
      size     bust  waist   hip  back
      after 4  1080    940  1160   418

    Still poorly served: 2 people (median measurements, mm)
      against the closest size        bust  waist   hip  back  people  share
      larger than the largest size    1085    945  1165   418       1  16.6%
      smaller than the smallest size   880    690   960   408       1  16.6%

    """

  rows = [
    "880,690,960,408", "920,740,1000,410", "965,800,1045,412", "1010,850,1090,414",
    "1040,890,1120,416", "1085,945,1165,418",
  ]
  narrow = Allowing {
    options: "--bust 10,10 --waist 10,10 --hip 10,10 --back 5,5",
    section: """
      Allowances (mm)
               bust  waist  hip  back
        tight    10     10   10     5
        loose    10     10   10     5

      """,
  }

  options = "--grade any --sizes 4 --lock 1040,890,1120,416 --lock 920,740,1000,410"
  with_tool(() => { expect report_on(rows, options, narrow) == expected })
}

test "locks with equal girths go in order of falling back if its step is negative" with scenarios {
  expected = """
    Size chart (body measurements, mm)
      size      bust  waist   hip  back  people  share
      1 locked   900    700  1000   440       1  50.0%
      2          900    700  1000   420       0   0.0%
      3 locked   900    700  1000   400       1  50.0%
    Step: bust 0, waist 0, hip 0, back -20
    Fitted: 2 of 2 people (100.0%)

    """

  rows = ["900,700,1000,440", "900,700,1000,400"]
  options = "--grade 0,0,0,-20 --lock 900,700,1000,400 --lock 900,700,1000,440"
  with_tool(() => { expect report_on(rows, options, zero_allowances) == expected })
}

test "a graded chart goes past a size that fits nobody, and no further than it must"
    with scenarios {
  expected = """
    Size chart (body measurements, mm)
      size      bust  waist   hip  back  people  share
      1          820    640   900   400       2  50.0%
      2          870    690   950   405       0   0.0%
      3 locked   920    740  1000   410       1  25.0%
    Step: bust 50, waist 50, hip 50, back 5
    Fitted: 3 of 4 people (75.0%)

    One more size at either end would fit nobody new.

    Still poorly served: 1 person (median measurements, mm)
      against the closest size      bust  waist   hip  back  people  share
      larger than the largest size  1170    990  1250   435       1  25.0%

    """

  rows = ["920,740,1000,410", "820,640,900,400", "825,645,905,402", "1170,990,1250,435"]
  options = "--grade 50,50,50,5 --sizes 5 --lock 920,740,1000,410"
  with_tool(() => { expect report_on(rows, options) == expected })
}

test "a graded chart of one size has no steps yet" with scenarios {
  expected = """
    Size chart (body measurements, mm)
      size  bust  waist   hip  back  people  share
      1      900    700  1000   400       3  50.0%
    Step: bust 50, waist any, hip any, back any
    Fitted: 3 of 6 people (50.0%)

    One more size would fit another 1 person (16.6%)
      size     bust  waist   hip  back
      after 1   950    760  1040   405

    Still poorly served: 3 people (median measurements, mm)
      against the closest size      bust  waist   hip  back  people  share
      larger than the largest size  1000    800  1100   410       3  50.0%

    """

  rows = [
    "900,700,1000,400", "900,700,1000,400", "900,700,1000,400", "950,760,1040,405",
    "1000,800,1100,410", "1000,800,1100,410",
  ]
  options = "--grade 50,any,any,any --sizes 1"
  with_tool(() => { expect report_on(rows, options, zero_allowances) == expected })
}

test "a graded chart leaves its first choice for a better pair" with scenarios {
  expected = """
    Size chart (body measurements, mm)
      size  bust  waist   hip  back  people  share
      1      940    740  1040   415       2  28.5%
      2      980    780  1080   420       2  28.5%
    Step: bust 40, waist 40, hip 40, back 5
    Fitted: 4 of 7 people (57.1%)

    One more size would fit another 1 person (14.2%)
      size      bust  waist   hip  back
      before 1   900    700  1000   410

    Still poorly served: 3 people (median measurements, mm)
      against the closest size        bust  waist  hip  back  people  share
      smaller than the smallest size   800    600  900   400       3  42.8%

    """

  rows = [
    "800,600,900,400", "800,600,900,400", "900,700,1000,410", "940,740,1040,415",
    "940,740,1040,415", "980,780,1080,420", "980,780,1080,420",
  ]
  options = "--grade 40,40,40,5 --sizes 2"
  with_tool(() => { expect report_on(rows, options, zero_allowances) == expected })
}

test "a graded chart is placed for comfort" with scenarios {
  rows = ["800,600,900,400", "900,690,1010,404", "1000,780,1120,408"]
  with_tool(() => {
    expect report_on(rows, "--grade any").lines()[2..6] == [
      "  1      800    600   900   400       1  33.3%",
      "  2      900    690  1010   404       1  33.3%",
      "  3     1000    780  1120   408       1  33.3%",
      "Step: bust 100, waist 90, hip 110, back 4",
    ]
  })
}

test "a single graded size that fits everybody is placed for comfort" with scenarios {
  rows = ["900,700,1000,400", "910,690,1000,404"]
  with_tool(() => {
    expect report_on(rows, "--grade {each("any", "40,40,40,5")}").lines()[2]
      == "  1      910    700  1000   404       2  100.0%"
  })
}
