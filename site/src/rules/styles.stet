// Writes numbers as each country does.
part proofs/styles

// The French gap is a narrow space, at which a line never breaks.
pub table Style | point: Str | gap: Str   | places: Str {
  english       | "."        | ","        | "UK, Ireland, Japan"
  german        | ","        | "."        | "Germany, Italy, Brazil"
  french        | ","        | "\u{202f}" | "France, Poland, Sweden"
  swiss         | "."        | "’"        | "Switzerland"
}

// The count of millionths that a shopper reads in this number, or none if it's no number to them.
pub spec fn Style.read(self, number: [u8]) -> Int? {
  is_negative = number.starts_with("−")
  (whole, after_point) = number[if is_negative { "−".size } else { 0 }..].cut(@point[0])
  decimals = after_point else ""
  if not @is_grouped(whole) or not is_digits(decimals) or decimals.size > 6 { return none }

  size = value_of_digits(digits_of(whole), 10) * 1_000_000
    + value_of_digits(decimals, 10) * 10.power(6 - decimals.size)
  if is_negative { -size } else { size }
}

spec fn Style.is_grouped(self, whole: [u8]) -> Bool {
  whole.size > 0
    and '0' <= whole[0] <= '9'
    and every byte in whole { '0' <= byte <= '9' or @gap.bytes.has(byte) }
}

pub spec fn is_digits(bytes: [u8]) -> Bool {
  every byte in bytes { '0' <= byte <= '9' }
}

pub spec fn digits_of(number: [u8]) -> [u8] { number.filter(byte => '0' <= byte <= '9') }

// Writes a count of millionths, with no zeros after its last decimal.
pub fn Style.write(self, millionths: i128) -> Text {
  claim @read(result) == some(millionths)

  sign = if millionths < 0 { "−" } else { "" }
  whole = Int(millionths.abs() / 1_000_000).with_commas().replace(",", @gap)
  padded = Int(millionths.abs() % 1_000_000).zero_pad(6)
  decimals = padded.trim_end_chars(ascii_set("0"))
  proof reads_whole(self, millionths.abs() / 1_000_000)
  proof reads_decimals(millionths.abs() % 1_000_000)
  proof reads_parts(self, whole, decimals)
  if decimals.is_empty() { "{sign}{whole}" } else { "{sign}{whole}{@point}{decimals}" }
}

// Writes a number whose decimals are given, with any zeros at their end.
pub fn Style.write_digits(self, whole: Int, decimals: Str) -> Text {
  require whole >= 0 and decimals.size <= 6 and decimals.bytes.all(byte => '0' <= byte <= '9')
  claim @read(result)
    == some(whole * 1_000_000 + value_of_digits(decimals, 10) * 10.power(6 - decimals.size))

  grouped = whole.with_commas().replace(",", @gap)
  proof reads_whole(self, whole)
  proof reads_parts(self, grouped, decimals)
  if decimals.is_empty() { grouped } else { "{grouped}{@point}{decimals}" }
}

pub fn Style.example(self) -> Text { @write(1_234_500_000) }
