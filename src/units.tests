test "centimeters are read as millimeters" {
  (text, length) = each(
    ("92", 920),
    ("92.5", 925),
    ("92,5", 925),
    ("92.50", 925),
    (" 100.300\t", 1003),
    ("1,200", 12),
    ("0.1", 1),
    ("6553", 65_530),
    ("6553.5", 65_535),
    ("0000000000000000000000092.5000000000000000000000", 925),
  )

  expect Unit.centimeters.parse_length(text) == length
}

test "centimeters that aren't digits around one decimal mark are refused" {
  text = each(
    "",
    ".",
    ".5",
    ",5",
    "92.",
    "92,",
    "-92",
    "+92",
    "92.-5",
    "92.+5",
    "92 cm",
    "92.5cm",
    "92 .5",
    "92. 5",
    "92.5 0",
    "92..5",
    "92.5.0",
    "92.5,0",
    "1,000.0",
    "9e1",
    "9_2",
    "92.x",
    "92.é",
  )

  expect Unit.centimeters.parse_length(text) is none
}

test "centimeters that are out of range are refused" {
  text = each(
    "0",
    "0.0",
    "0.09",
    "6553.51",
    "6553.6",
    "6554",
    "65535",
    "922337203685477581",
    "1844674407370955254",
    "99999999999999999999999",
  )

  expect Unit.centimeters.parse_length(text) is none
}

test "a part of a millimeter is refused, and never rounded" {
  text = each("92.55", "92,25", "92.05", "92.501", "92.49999999999999", "92.5000000000000000000001")
  expect Unit.centimeters.parse_length(text) is none
}

test "every length reads back from centimeters" {
  ending = each("", "0", "00 ")
  mark = each(".", ",")
  for length in 1..=fit.longest {
    expect Unit.centimeters.parse_length("{length / 10}{mark}{length % 10}{ending}") == length
  }
}

test "millimeters have no decimals" {
  expect Unit.millimeters.parse_length(" 925 ") == 925
  expect Unit.millimeters.parse_length(each("92.5", "925.0", "925,0")) is none
}
