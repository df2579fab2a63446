// Writes numbers as each country does.

// The French gap is a narrow space, at which a line never breaks.
pub table Style | point: Str | gap: Str   | places: Str {
  english       | "."        | ","        | "UK, Ireland, Japan"
  german        | ","        | "."        | "Germany, Italy, Brazil"
  french        | ","        | "\u{202f}" | "France, Poland, Sweden"
  swiss         | "."        | "’"        | "Switzerland"
}

// Writes a count of millionths, with no zeros after its last decimal.
pub fn Style.write(self, millionths: i128) -> Text {
  sign = if millionths < 0 { "−" } else { "" }
  whole = Int(millionths.abs() / 1_000_000).with_commas().replace(",", @gap)
  padded = Int(millionths.abs() % 1_000_000).zero_pad(6)
  decimals = padded.trim_end_chars(ascii_set("0"))
  if decimals.is_empty() { "{sign}{whole}" } else { "{sign}{whole}{@point}{decimals}" }
}

pub fn Style.example(self) -> Text { @write(1_234_500_000) }
