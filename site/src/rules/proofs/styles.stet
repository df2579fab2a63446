// Why each part of a written number reads back as it should.
part of styles

proof fn gaps_keep_digits(grouped: [u8], gap: [u8]) {
  require every byte in gap { not '0' <= byte <= '9' }
  require every byte in grouped { '0' <= byte <= '9' or byte == ',' }
  decreases grouped.size
  claim digits_of(grouped.replace(",", gap)) == digits_of(grouped)
  claim every byte in grouped.replace(",", gap) { '0' <= byte <= '9' or gap.has(byte) }

  if grouped.find_bytes(",") is some(at) {
    gaps_keep_digits(grouped[at + 1..], gap)
    prove digits_of(gap).size == 0
  }
}

proof fn reads_whole(style: Style, count: Int) {
  require count >= 0

  spec whole = decimal_with_commas(count).replace(",", style.gap)
  claim style.is_grouped(whole)
  claim value_of_digits(digits_of(whole), 10) == count

  gaps_keep_digits(decimal_with_commas(count), style.gap)
  decimal_without_commas(count)
  filter_same(decimal_with_commas(count), byte => byte != ',', byte => '0' <= byte <= '9')
  decimal_back(count)
}

proof fn zeros_scale(digits: [u8], kept: Int) {
  require 0 <= kept <= digits.size
  require every at in kept..digits.size { digits[at] == '0' }
  decreases digits.size
  claim value_of_digits(digits, 10)
    == value_of_digits(digits[..kept], 10) * 10.power(digits.size - kept)

  if kept < digits.size { zeros_scale(digits[..digits.size - 1], kept) }
}

proof fn reads_decimals(count: Int) {
  require 0 <= count < 1_000_000

  spec decimals = zero_padded(count, 6).trim_end_chars(ascii_set("0"))
  claim is_digits(decimals) and decimals.size <= 6
  claim value_of_digits(decimals, 10) * 10.power(6 - decimals.size) == count

  number_reads_back(count, 6)
  zeros_scale(zero_padded(count, 6), decimals.size)
}

proof fn reads_parts(style: Style, whole: [u8], decimals: [u8]) {
  require style.is_grouped(whole) and is_digits(decimals) and decimals.size <= 6

  spec unsigned = if decimals.size == 0 { whole } else { whole + style.point + decimals }
  spec size = value_of_digits(digits_of(whole), 10) * 1_000_000
    + value_of_digits(decimals, 10) * 10.power(6 - decimals.size)
  claim style.read(unsigned) == some(size)
  claim style.read("−" + unsigned) == some(-size)

  prove not whole.has(style.point[0])
}
