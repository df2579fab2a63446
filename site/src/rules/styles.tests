expect Style.all.map(style => style.example())
  == ["1,234.5", "1.234,5", "1\u{202f}234,5", "1’234.5"]

expect Style.german.write(50_000) == "0,05"
expect Style.english.write(100_000_000) == "100"
expect Style.english.write(-500_000) == "−0.5"
expect Style.english.write(0) == "0"

test "what's written is the number that was given" (millionths: i32, style: Style) {
  plain = style.write(millionths).replace(style.gap, "").replace(style.point, ".").replace("−", "-")
  (whole, decimals) = plain.cut('.')
  expect "{whole}{(decimals else "").pad_end(6, '0')}".to_int() == Int(millionths)
}
