import ./samples { allowing, figure }

const size = figure(900, 700, 1000, 400)

test "a body fits at the very edge of the allowance" {
  expect allowing(10, 30).fits(size, figure(910, 710, 1010, 410))
  expect allowing(10, 30).fits(size, figure(870, 670, 970, 370))
}

test "one millimeter too many at one measure is a miss" {
  by = each(11, -31)
  body = each(
    Figure { ..size, bust: u16(900 + by) },
    Figure { ..size, waist: u16(700 + by) },
    Figure { ..size, hip: u16(1000 + by) },
    Figure { ..size, back: u16(400 + by) },
  )
  expect not allowing(10, 30).fits(size, body)
}

test "tightness costs three times what looseness does" {
  expect discomfort(size, figure(910, 700, 1000, 400)) == 30
  expect discomfort(size, figure(890, 700, 1000, 400)) == 10
}

test "figures and allowances read back as they print" (body: Figure, allowance: Allowance) {
  expect Figure.read("{body}") == body
  expect Allowance.read("{allowance}") == allowance
}
