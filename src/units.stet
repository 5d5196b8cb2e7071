// The units that a survey may be written in. A length is whole millimeters once it's been read.
import ./fit { Length }

pub table Unit | in_millimeters: Length | expected: Str {
  millimeters  | 1                      | "whole millimeters, from 1 to 65535"
  centimeters  | 10                     | "centimeters, from 0.1 to 6553.5 in steps of 0.1"
}

const decimal_marks = ascii_set(".,")

// Whether the text, in this unit, is exactly that many millimeters.
pub spec fn Unit.spells(self, text: [u8], length: Int) -> Bool {
  number = text.trim()
  match self {
    :millimeters => number.parse_digits(10) == length
    :centimeters => spells_centimeters(number, length)
  }
}

spec fn spells_centimeters(number: [u8], length: Int) -> Bool {
  (number.parse_digits(10) is some(whole) and length == whole * 10)
    or any at in 0..number.size - 1 {
      number[at] is '.' | ','
        and number[..at].parse_digits(10) == length / 10
        and Int(number[at + 1]) == Int('0') + length % 10
        and every later in at + 2..number.size { number[later] == '0' }
    }
}

// Nothing after a decimal mark is lost, however many digits there are.
spec fn is_unrounded(number: [u8], length: Int) -> Bool {
  every at, mark in number {
    if mark is '.' | ',' {
      is_fraction(number[at + 1..], length - value_of_digits(number[..at], 10) * 10)
    }
  }
}

// As fractions of a centimeter, the decimals and the tenths are equal.
spec fn is_fraction(decimals: [u8], tenths: Int) -> Bool {
  value_of_digits(decimals, 10) * 10 == tenths * ten_to_the(decimals.size)
}

spec fn ten_to_the(power: Int) -> Int {
  if power <= 0 { 1 } else { ten_to_the(power - 1) * 10 }
}

pub fn Unit.parse_length(self, text: Str) -> Length? {
  claim every length: Length { (result == length) == @spells(text, length) }

  match self {
    :millimeters => fit.parse_length(text)
    :centimeters => parse_centimeters(text.trim())
  }
}

fn parse_centimeters(number: [u8]) -> Length? {
  claim every length: Length { (result == length) == spells_centimeters(number, length) }
  claim if result is some(length) { is_unrounded(number, length) }

  mark = number.find_in(decimal_marks) else number.size
  whole = try number[..mark].parse_digits_max(10, fit.longest)
  tenths = if mark == number.size { 0 } else { try parse_tenths(number[mark + 1..]) }
  Length.of(whole * 10 + tenths)
}

// Any digit but 0 after the first is a part of a millimeter. That's refused, and never rounded.
fn parse_tenths(decimals: [u8]) -> Int? {
  claim if result is some(tenths) { is_fraction(decimals, tenths) } by {
    zeros_add_nothing(decimals)
  }

  first = try decimals.first()
  if decimals[1..].all(digit => digit == '0') { first.to_digit(10) } else { none }
}

proof fn zeros_add_nothing(decimals: [u8]) {
  claim if decimals.size > 0 and every at in 1..decimals.size { decimals[at] == '0' } {
    is_fraction(decimals, digit_of(decimals[0]))
  }

  if decimals.size > 1 { zeros_add_nothing(decimals[..decimals.size - 1]) }
}
