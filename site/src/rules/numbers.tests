import ./tokens { tokenize }

// The number that takes up the whole of a text, in 64ths.
fn in_64ths(text: Str) -> Int? {
  tokens = tokenize(text)
  (number, next) = read_number(tokens, 0)
  if next != tokens.size { return none }
  (try number).ticks * 64 / ticks_per_unit
}

test "whole numbers, decimals and fractions are read exactly" {
  expect in_64ths("12") == 768
  expect in_64ths("1,250.5") == 80_032
  expect in_64ths(".75") == 48
  expect in_64ths("0.015625") == 1
  expect in_64ths("3/16") == 12
  expect in_64ths("⅞") == 56
}

test "each fraction sign is worth its fraction" {
  signs = ["½", "⅓", "⅔", "¼", "¾", "⅛", "⅜", "⅝", "⅞"]
  expect signs.map(sign => (read_number(tokenize(sign), 0).0?.ticks else 0) * 24 / ticks_per_unit)
    == [12, 8, 16, 6, 18, 3, 9, 15, 21]
}

test "a comma is read only where it marks thousands" {
  expect in_64ths("1,234,567") == 1_234_567 * 64 and in_64ths("999,000") == 999_000 * 64
  expect in_64ths(each("1234,567", "1,23", "1,2345", "1,23,456", "1,234567", "1.234,567")) is none
}

test "a mixed number is read however it's joined" {
  expect in_64ths(each("1 1/2", "1-1/2", "1 and 1/2", "1½", "1 ½", "1 1\u{2044}2")) == 96
}

test "a number that could be misread isn't read" {
  text =
    each("2,5", "0,250", "1.234,5", "1.2.3", "30/32", "8/10", "5/8/10", "3/2", "1/0", "12345678")
  expect in_64ths(text) is none
}

test "the last digit says how precise a number is" {
  grains = ["12", "12.0", "12 3/8"].map(text => read_number(tokenize(text), 0).0?.grain else 0)
  expect grains == [ticks_per_unit, ticks_per_unit / 10, ticks_per_unit / 8]
}
