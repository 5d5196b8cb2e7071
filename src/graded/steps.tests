test "a step is whole millimeters or any" {
  expect Grade.read("any") == any_grade
  expect Grade.read("any,any,any,any") == any_grade
  expect Grade.read("40, any ,0,-2") == Grade { bust: 40, waist: none, hip: 0, back: -2 }
  expect Grade.read("0,0,0,any") == Grade { bust: 0, waist: 0, hip: 0, back: none }
  expect Grade.read("65535,65535,65535,-65535")
    == Grade { bust: 65_535, waist: 65_535, hip: 65_535, back: -65_535 }
}

test "a grade that's malformed, out of range or four zeros is refused" {
  text = each(
    "",
    "40",
    "any,any",
    "1,1,1,1,1",
    "1,,1,1",
    "ANY",
    "-1,1,1,1",
    "1,-1,1,1",
    "1,1,-1,1",
    "1,1,1,--1",
    "1,1,1,-",
    "1,1,1,-any",
    "1,1,1,+1",
    "1,1,1,2.5",
    "65536,1,1,1",
    "1,1,1,65536",
    "1,1,1,-65536",
    "1,1,1,99999999999999999999",
    "0,0,0,0",
    "0,00,0,-0",
  )

  expect Grade.read(text) is none
}
