// Charts without --grade: making room, comfort, the offer and giving way.
import server/scenarios { run_command }
import ../main { report_on, waist_allowance, with_tool, zero_allowances }

test "a spare size is used if another has to move for it" with scenarios {
  with_tool(() => {
    result = run_command("-", input: "bust,waist,hip,back\n900,760,1000,400\n1000,700,1100,400")
    expect result.stdout.ends_with("Fitted: 2 of 2 people (100.0%)\n")
  })
}

test "to make room, a size moves to the very edge of its wearer's allowance" with scenarios {
  expected = """
    Size chart (body measurements, mm)
      size  bust  waist   hip  back  people  share
      1      900    750  1000   400       1  50.0%
      2     1000    750  1100   400       1  50.0%
    Fitted: 2 of 2 people (100.0%)

    """

  with_tool(() => {
    expect report_on(["900,775,1000,400", "1000,700,1100,400"], allowing: waist_allowance)
      == expected
  })
}

test "to make room, sizes beyond the neighbor move too" with scenarios {
  expected = """
    Size chart (body measurements, mm)
      size  bust  waist   hip  back  people  share
      1      900    750  1000   400       1  16.6%
      2     1000    750  1100   400       3  50.0%
      3     1100    750  1200   400       2  33.3%
    Fitted: 6 of 6 people (100.0%)

    """

  (small, medium, large) = ("900,775,1000,400", "1000,700,1100,400", "1100,710,1200,400")
  with_tool(() => {
    expect report_on([small, medium, medium, medium, large, large], allowing: waist_allowance)
      == expected
  })
}

test "a full chart says when one more size needs the others to move" with scenarios {
  expected = """
    Size chart (body measurements, mm)
      size  bust  waist   hip  back  people  share
      1     1000    700  1100   400       2  66.6%
    Fitted: 2 of 3 people (66.6%)

    One more size would help only if other sizes moved. Try --sizes 2.

    Still poorly served: 1 person (median measurements, mm)
      against the closest size                  bust  waist   hip  back  people  share
      smaller bust, fuller waist, narrower hip   900    775  1000   400       1  33.3%

    """

  rows = ["900,775,1000,400", "1000,700,1100,400", "1000,700,1100,400"]
  with_tool(() => {
    expect report_on(rows, "--sizes 1", waist_allowance) == expected
    expect report_on(rows, "--sizes 2", waist_allowance)
      .ends_with("Fitted: 3 of 3 people (100.0%)\n")
  })
}

test "a millimeter beyond a wearer's allowance, there's no room" with scenarios {
  expected = """
    Size chart (body measurements, mm)
      size  bust  waist   hip  back  people  share
      1     1000    700  1100   400       2  66.6%
    Fitted: 2 of 3 people (66.6%)

    One more size would fit nobody new, as girths may not shrink between sizes.

    Still poorly served: 1 person (median measurements, mm)
      against the closest size                  bust  waist   hip  back  people  share
      smaller bust, fuller waist, narrower hip   900    776  1000   400       1  33.3%

    """

  rows = ["900,776,1000,400", "1000,700,1100,400", "1000,700,1100,400"]
  with_tool(() => {
    expect report_on(rows, each("", "--sizes 1"), waist_allowance) == expected
  })
}

test "a locked size doesn't move to make room" with scenarios {
  expected = """
    Size chart (body measurements, mm)
      size      bust  waist   hip  back  people  share
      1 locked  1000    700  1100   400       1  50.0%
    Fitted: 1 of 2 people (50.0%)

    One more size would fit nobody new, as girths may not shrink between sizes.

    Still poorly served: 1 person (median measurements, mm)
      against the closest size                  bust  waist   hip  back  people  share
      smaller bust, fuller waist, narrower hip   900    775  1000   400       1  50.0%

    """

  rows = ["900,775,1000,400", "1000,700,1100,400"]
  with_tool(() => {
    expect report_on(rows, "--lock 1000,700,1100,400", waist_allowance) == expected
  })
}

test "the report says when the order of girths shuts somebody out" with scenarios {
  with_tool(() => {
    result =
      run_command("- --lock 900,700,1000,400", input: "bust,waist,hip,back\n1000,600,1000,400")
    expect result.stdout.contains(
      "Fitted: 0 of 1 person (0.0%)\n\nOne more size would fit nobody new"
    )
  })
}

test "each size ends where it's most comfortable for those who are counted under it"
    with scenarios {
  expected = """
    Size chart (body measurements, mm)
      size  bust  waist   hip  back  people  share
      1      960    745  1030   410       3  75.0%
      2      985    785  1080   400       1  25.0%
    Fitted: 4 of 4 people (100.0%)

    """

  rows = ["925,695,1015,400", "960,750,995,410", "985,785,1080,400", "930,755,1030,410"]
  with_tool(() => { expect report_on(rows, "--sizes 2") == expected })
}

test "one more size may go before the first" with scenarios {
  with_tool(() => {
    result =
      run_command("bodies.csv -n 2 --lock 900,700,1000,400 --lock 1000,800,1100,410 --hip 100,0")
    expect result.stdout.contains("before 1   800    600  900   390\n")
  })
}

test "the offer may be a size that's far from any one body" with scenarios {
  expected = """
    Size chart (body measurements, mm)
      size      bust  waist   hip  back  people  share
      1 locked  1200   1020  1280   425       1  25.0%
    Fitted: 1 of 4 people (25.0%)

    One more size would fit another 2 people (50.0%)
      size      bust  waist   hip  back
      before 1   920    750  1010   410

    Still poorly served: 3 people (median measurements, mm)
      against the closest size        bust  waist   hip  back  people  share
      smaller than the smallest size   940    775  1035   415       3  75.0%

    """

  rows = ["880,700,960,385", "940,775,1035,425", "1040,860,1120,415", "1200,1020,1280,425"]
  with_tool(() => {
    expect report_on(rows, "--sizes 1 --lock 1200,1020,1280,425") == expected
  })
}

test "the chart doesn't keep a worse size than it offers" with scenarios {
  expected = """
    Size chart (body measurements, mm)
      size  bust  waist  hip  back  people  share
      1      910    730  980   405       2  66.6%
    Fitted: 2 of 3 people (66.6%)

    One more size would fit another 1 person (33.3%)
      size     bust  waist   hip  back
      after 1  1005    810  1095   435

    Still poorly served: 1 person (median measurements, mm)
      against the closest size      bust  waist   hip  back  people  share
      larger than the largest size  1005    810  1095   435       1  33.3%

    """

  rows = ["870,705,935,390", "1005,810,1095,435", "915,730,980,405"]
  with_tool(() => { expect report_on(rows, "--sizes 1") == expected })
}

test "a size is exchanged for the offer where too many are poorly served for a full search"
    with scenarios {
  figures: [Str] = ["870,705,935,390", "1005,810,1095,435", "915,730,980,405"]
  rows = List.filled_by(300, at => figures[at % 3])
  with_tool(() => {
    expect report_on(rows, "--sizes 1").lines()[2]
      == "  1      910    730  980   405     200  66.6%"
  })
}

test "a typo doesn't shut the other bodies out" with scenarios {
  input = """
    bust,waist,hip,back
    900,720,980,400
    960,780,1040,400
    1020,840,1100,400
    1080,900,1160,400
    8400,660,920,400

    """

  with_tool(() => {
    expect run_command("-", input).stdout.contains("Fitted: 4 of 5 people")
  })
}

const with_full_busts: [Str] = [
  "840,700,940,400", "950,770,1040,410", "1000,810,1060,405", "1040,840,1120,415",
  "1400,750,1030,430", "1400,750,1030,430",
]

test "a size for two people gives way to three sizes for one each" with scenarios {
  expected = """
    Size chart (body measurements, mm)
      size  bust  waist   hip  back  people  share
      1      840    700   940   400       1  16.6%
      2      950    770  1040   410       1  16.6%
      3     1000    810  1060   405       1  16.6%
      4     1040    840  1120   415       1  16.6%
    Fitted: 4 of 6 people (66.6%)

    One more size would fit nobody new, as girths may not shrink between sizes.

    Still poorly served: 2 people (median measurements, mm)
      against the closest size                                bust  waist   hip  back  people  share
      fuller bust, narrower waist, narrower hip, longer back  1400    750  1030   430       2  33.3%

    """

  with_tool(() => {
    expect report_on(with_full_busts, each("", "--sizes 4"), zero_allowances) == expected
    expect report_on(with_full_busts, "--sizes 3", zero_allowances)
      .contains("Fitted: 3 of 6 people")
  })
}

test "a locked size doesn't give way" with scenarios {
  expected = """
    Size chart (body measurements, mm)
      size      bust  waist   hip  back  people  share
      1          840    700   940   400       1  16.6%
      2 locked  1400    750  1030   430       2  33.3%
    Fitted: 3 of 6 people (50.0%)

    One more size would fit nobody new, as girths may not shrink between sizes.

    Still poorly served: 3 people (median measurements, mm)
      against the closest size                              bust  waist   hip  back  people  share
      smaller bust, fuller waist, fuller hip, shorter back  1000    810  1060   410       3  50.0%

    """

  with_tool(() => {
    expect report_on(with_full_busts, "--lock 1400,750,1030,430", zero_allowances) == expected
  })
}
